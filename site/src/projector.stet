// The film that's showing, and the clock that runs it.
import router
import ./leading
import ./rules/courtship { Courtship }

const years_per_second = 60.0
const seed_count = 100_000

// A hidden tab gets no frames, and no centuries should pass in it.
const longest_frame_ms = 250.0

pub type Motor = waiting | running | paused

pub var film = Courtship(first_seed())
pub var motor = Motor.waiting

// This counts the films that have been shown.
pub var reel = 0

pub live is_leading = @motor == :running and @film.is_ice_age()

// A link can name the glacier who is to be courted.
fn first_seed() -> Int {
  (router.query("glacier") else "").to_int() else Random.below(seed_count)
}

task keep_address {
  restart on @reel

  router.replace("?glacier={@film.seed}")
}

pub fn begin() { @motor = :running }
pub fn court_again() { load(@film.seed) }
pub fn court_another() { load(Random.below(seed_count)) }

fn load(seed: Int) {
  @film = Courtship(seed)
  @motor = :waiting
  @reel += 1
  leading.let_go()
}

pub fn toggle_pause() {
  @motor = if @motor == :running { :paused } else { :running }
}

// He stays where he is for all the years that are left.
pub fn skip_to_thaw() {
  while @film.is_ice_age() { @film.pass_year(none) }
  @motor = :running
}

task roll {
  run while @motor == :running and not @film.is_over()

  // Beginning halfway through a year keeps an uneven frame from getting none, or two.
  var last_frame = await Window.next_frame(), years_due = 0.5
  loop {
    now = await Window.next_frame()
    years_due += min(now - last_frame, longest_frame_ms) * years_per_second / 1000.0
    last_frame = now
    while years_due >= 1.0 {
      lead = leading.lead(@film.front())
      @film.pass_year(lead)
      years_due -= 1.0
    }
  }
}
