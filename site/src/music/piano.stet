// An upright piano that's a little out of tune. It's silent until it's asked for.
import browser
import /site/src/projector
import ./score { Note }

// After a skip, the pianist doesn't try to catch up.
const longest_catch_up_years = 20
const ring_seconds = 2.2

pub var is_playing = false

// A browser allows sound only after a click or a key press, so this is made then.
var audio: AudioContext? = none

pub fn toggle() {
  if @audio is none and window.supports("AudioContext") { @audio = AudioContext() }
  @is_playing = not @is_playing
}

task accompany {
  run while @is_playing

  context = @audio else return
  var played = projector.film.year
  loop {
    _ = await Window.next_frame()
    now = projector.film.year
    for year in max(played, now - longest_catch_up_years) + 1..=now {
      for note in score.notes_in(projector.film, year) { strike(context, note) }
    }

    played = now
  }
}

// Each overtone is a little sharp and dies sooner than the last, as a struck string's do.
fn strike(context: AudioContext, note: Note) {
  now = context.current_time
  fundamental = 440.0 * (F64(note.pitch - 69) / 12.0).exp2()
  for overtone in [1.0, 1.003, 2.004, 3.01, 4.02] {
    tone = OscillatorNode(context, frequency: fundamental * overtone)
    volume = GainNode(context)
    volume.gain.set_value_at_time(0.0, now)
    volume.gain.linear_ramp_to_value_at_time(0.11 * note.loudness / overtone.pow(1.3), now + 0.006)
    volume.gain.exponential_ramp_to_value_at_time(0.0001, now + ring_seconds / overtone.sqrt())
    tone.connect(volume)
    volume.connect(context.destination)
    tone.start(now)
    tone.stop(now + ring_seconds)
  }
}
