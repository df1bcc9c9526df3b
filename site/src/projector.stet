// The film that's showing, and the clock that runs it.
import ./leading
import ./rules/courtship { Courtship }

const years_per_second = 60.0

// A hidden tab gets no frames, and no centuries should pass in it.
const longest_frame_ms = 250.0

pub var film = Courtship(1)

task roll {
  var last_frame = await Window.next_frame(), years_due = 0.5
  loop {
    now = await Window.next_frame()
    years_due += min(now - last_frame, longest_frame_ms) * years_per_second / 1000.0
    last_frame = now
    while years_due >= 1.0 {
      @film.pass_year(leading.pointer)
      years_due -= 1.0
    }
  }
}
