// Looking around the landscape, once the film is over.
import ./picture/atlas { Atlas }
import ./projector
import ./rules/geometry { Point }
import ./words/gazetteer { Entry }

// The reel keeps a choice from outlasting its landscape. One that's made from the list `is_held`,
// and pointing doesn't replace it.
data Choice { reel: Int, entry: Entry, is_held: Bool }

var choice: Choice? = none

live current: Choice? = if @choice?.reel == projector.reel { @choice } else { none }
pub live chosen: Entry? = @current?.entry

fn choose(entry: read Entry?, is_held: Bool) {
  @choice = entry.map(it => Choice { reel: projector.reel, entry: it, is_held })
}

pub fn point_at(place: Point, map: Atlas) {
  if @current?.is_held != true { choose(map.entry_at(place), false) }
}

pub fn let_go() {
  if @current?.is_held == true { @choice = none }
}

pub view Gazetteer(entries: [Entry]) {
  <section class="gazetteer">
    <h2>"What the ice left behind"</h2>
    <p class="summary">{gazetteer.summary(entries)}</p>
    if entries.find_where(entry => entry.landform.form is :confluence(_)) is some(meeting) {
      <h3>"The courtship"</h3>
      <Landforms part={entries[..meeting]}/>
      <h3>"Ever after"</h3>
      <Landforms part={entries[meeting..]}/>
    } else {
      <Landforms part={entries}/>
    }
  </section>
}

view Landforms(part: [Entry]) {
  <ol>
    for entry in part {
      <li>
        <button
          class="plain"
          aria-current={@chosen?.number == entry.number}
          on.click={
            choose(entry, true)
            Window.scroll_into_view("stage")
          }
        >
          <strong>{entry.name}</strong>
          <span>{entry.story}</span>
        </button>
      </li>
    }
  </ol>
}
