// Looking around the landscape, once the film is over.
import ./picture/atlas { Atlas }
import ./projector
import ./rules/geometry { Point }
import ./words/gazetteer { Entry }

// The reel keeps a choice from outlasting its landscape. One that's made from the list `is_held`,
// and pointing doesn't replace it.
data Choice { reel: Int, number: Int, is_held: Bool }

var choice: Choice? = none

pub live entries: List<Entry> = if projector.film.is_over() {
  gazetteer.entries(projector.film.chronicle, projector.film.she.temperament.name)
} else {
  []
}

live current: Choice? = if @choice?.reel == projector.reel { @choice } else { none }
pub live chosen: Entry? = if @current is some(current) { @entries[current.number] } else { none }

fn choose(number: Int?, is_held: Bool) {
  @choice = number.map(it => Choice { reel: projector.reel, number: it, is_held })
}

pub fn point_at(place: Point, map: Atlas) {
  if @current?.is_held != true { choose(map.entry_at(place), false) }
}

pub fn let_go() {
  if @current?.is_held == true { @choice = none }
}

pub view Gazetteer() {
  <section class="gazetteer">
    <h2>"What the ice left behind"</h2>
    <p class="summary">{gazetteer.summary(@entries)}</p>
    if @entries.find_where(entry => entry.landform.form is :confluence(_)) is some(meeting) {
      <h3>"The courtship"</h3>
      <Landforms part={@entries[..meeting]}/>
      <h3>"Ever after"</h3>
      <Landforms part={@entries[meeting..]}/>
    } else {
      <Landforms part={@entries}/>
    }
  </section>
}

view Landforms(part: [Entry]) {
  <ol>
    for entry in part {
      <li>
        <button
          class="plain"
          aria-current={@chosen?.number == entry.number}
          on.click={
            choose(entry.number, true)
            Window.scroll_into_view("stage")
          }
        >
          <strong>{entry.name}</strong>
          <span>{entry.story}</span>
        </button>
      </li>
    }
  </ol>
}
