// The lettered cards that are laid over the picture.
import ./projector
import ./tour
import ./words/cards

pub view Opening() {
  live her = projector.film.she.temperament

  <section class="title-card opening">
    <p class="billing">"A romance in ten thousand years"</p>
    <h1>"A Very Slow Courtship"</h1>
    <p>
      "You are the glacier on the left. Across the valley is {@her.name}, who is said to be {@her.nature.name}."
    </p>
    <dl>
      <div><dt>"Linger"</dt><dd>"Keep quite still."</dd></div>
      <div><dt>"Sway"</dt><dd>"Lead him to and fro."</dd></div>
      <div><dt>"Nudge"</dt><dd>"Push a boulder her way."</dd></div>
    </dl>
    <p>
      "He follows your pointer, or the arrow keys." <br/> <em>"Whatever you do, don’t rush."</em>
    </p>
    <p class="turn">"Turn your phone: the picture is larger sideways."</p>
    <button class="primary" autofocus on.click={projector.begin()}>"Begin"</button>
  </section>
}

pub view Remarks() {
  live card = cards.showing(projector.film)

  <div class="remarks" class.ending={not projector.film.is_ice_age()} role="status">
    if projector.motor == :paused {
      <Remark line="Intermission" aside="They are used to waiting."/>
    } else if tour.chosen is some(entry) {
      <Remark line={entry.name} aside={entry.story}/>
    } else if projector.film.is_over() {
      <Remark
        line="The End"
        aside="Point at any landform to learn how it got there. They’re all listed below."
      />
    } else if projector.motor == :running and @card is some(card) {
      <Remark key={card.since} line={card.line} aside={card.aside}/>
    }
  </div>
}

view Remark(line: Str, aside: Str) {
  <div class="title-card remark">
    <p>{line}</p>
    if not aside.is_empty() { <small>{aside}</small> }
  </div>
}
