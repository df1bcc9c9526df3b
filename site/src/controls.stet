// The strip beneath the picture, with the year and the buttons.
import icons { Icon }
import ./music/piano
import ./postcard
import ./projector
import ./rules/courtship { ice_age_years }

pub view Controls() {
  <footer class="controls">
    <Calendar/>
    <div class="buttons">
      if projector.film.is_over() { <EndButtons/> } else { <ProjectorButtons/> }
    </div>
  </footer>
}

view Calendar() {
  live year = min(projector.film.year, ice_age_years).round_down(10)

  <p class="year">"Year {@year.with_commas()}"</p>
  <progress aria-label="Years gone by" max={ice_age_years} value={@year}></progress>
}

view ProjectorButtons() {
  live is_waiting = projector.motor == :waiting

  <button class="ghost" aria-pressed={piano.is_playing} on.click={piano.toggle()}>
    <Icon name={if piano.is_playing { icons.volume_2 } else { icons.volume_x }}/>"Piano"
  </button>
  <button class="ghost pause" disabled={@is_waiting} on.click={projector.toggle_pause()}>
    if projector.motor == :paused {
      <Icon name={icons.play}/>"Resume"
    } else {
      <Icon name={icons.pause}/>"Pause"
    }
  </button>
  <button
    class="ghost"
    disabled={@is_waiting or not projector.film.is_ice_age()}
    on.click={projector.skip_to_thaw()}
  >
    <Icon name={icons.fast_forward}/>"Skip to the thaw"
  </button>
}

view EndButtons() {
  <button class="primary" on.click={await postcard.save()}>
    <Icon name={icons.download}/>"Save a postcard"
  </button>
  <button class="ghost" on.click={projector.court_again()}>"Court her again"</button>
  <button class="ghost" on.click={projector.court_another()}>"Court another"</button>
}
