// The strip beneath the picture, with the year and the buttons.
import icons { Icon }
import ./projector
import ./rules/courtship { courting_years }

pub view Controls() {
  <footer class="controls">
    <Calendar/>
    <div class="buttons">
      <button
        class="ghost"
        disabled={projector.motor == :waiting}
        on.click={projector.toggle_pause()}
      >
        if projector.motor == :paused {
          <Icon name={icons.play}/>"Resume"
        } else {
          <Icon name={icons.pause}/>"Pause"
        }
      </button>
      <button
        class="ghost"
        disabled={projector.motor == :waiting or not projector.film.is_courting()}
        on.click={projector.skip_to_thaw()}
      >
        <Icon name={icons.fast_forward}/>"Skip to the thaw"
      </button>
    </div>
  </footer>
}

view Calendar() {
  live year = min(projector.film.year, courting_years).round_down(10)

  <p class="year">"Year {@year.with_commas()}"</p>
  <progress aria-label="Years gone by" max={courting_years} value={@year}></progress>
}
