// Looking around the landscape, once the film is over.
import ./picture/atlas
import ./projector
import ./rules/geometry { Point }
import ./words/gazetteer { Entry }

// The film's reel and the entry's number, so that a choice doesn't outlast its landscape.
var choice: (Int, Int)? = none

pub live entries: List<Entry> = if projector.film.is_over() {
  gazetteer.entries(projector.film.chronicle, projector.film.she.temperament.name)
} else {
  []
}

pub live labels = atlas.labels(@entries)

pub live chosen: Entry? = if @choice is some((reel, number)) and reel == projector.reel {
  @entries[number]
} else {
  none
}

pub fn choose(number: Int?) { @choice = number.map(it => (projector.reel, it)) }

pub fn point_at(place: Point) { choose(atlas.entry_at(@entries, place)) }

pub view Gazetteer() {
  <section class="gazetteer">
    <h2>"What the ice left behind"</h2>
    <p class="summary">{gazetteer.summary(@entries)}</p>
    <ol>
      for entry in @entries {
        <li>
          <button
            class="plain"
            aria-current={@chosen?.number == entry.number}
            on.click={
              choose(entry.number)
              Window.scroll_into_view("stage")
            }
          >
            <strong>{entry.name}</strong>
            <span>{entry.story}</span>
          </button>
        </li>
      }
    </ol>
  </section>
}
