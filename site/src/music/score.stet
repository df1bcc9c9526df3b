// What the pianist plays: a slow waltz, with a phrase for each turn in the story. She answers his
// phrases two octaves up, and the tune itself comes only when they've touched.
import /site/src/rules/courtship { Beat, Courtship, last_year }
import /site/src/rules/gestures { Gesture }

const years_per_beat = 36
const years_per_bar = 3 * years_per_beat
const years_per_quaver = years_per_beat / 2

// Pitches are numbered as in MIDI, where middle C is 60.
pub data Note { pitch: Int, loudness: F64 }

data Bar { bass: Int, chord: [Int; 3], tune: [Int; 3] }

const rest = 0

const waltz = [
  Bar { bass: 41, chord: [53, 57, 60], tune: [69, rest, 72] },
  Bar { bass: 45, chord: [52, 57, 60], tune: [76, rest, rest] },
  Bar { bass: 46, chord: [53, 58, 62], tune: [74, 72, 70] },
  Bar { bass: 46, chord: [53, 58, 61], tune: [67, rest, rest] },
  Bar { bass: 45, chord: [53, 57, 60], tune: [69, 72, 77] },
  Bar { bass: 38, chord: [54, 57, 60], tune: [81, rest, 78] },
  Bar { bass: 43, chord: [55, 58, 62], tune: [79, 74, 70] },
  Bar { bass: 36, chord: [52, 55, 58], tune: [69, rest, 67] },
]

// The notes that are struck in one year.
pub fn notes_in(film: Courtship, year: Int) -> List<Note> {
  if year == last_year {
    return [29, 41, 60, 65, 69, 77].map(pitch => Note { pitch, loudness: 0.5 })
  }

  bar = waltz[(year / years_per_bar) % waltz.size]
  var notes = List<Note>()
  if year % years_per_beat == 0 {
    beat = (year / years_per_beat) % 3
    notes = left_hand(bar, beat)
    if film.has_touched() and bar.tune[beat] != rest {
      notes.push(Note { pitch: bar.tune[beat], loudness: 0.7 })
    }
  }

  for cue in film.cues {
    years = year - cue.year.round_up(years_per_quaver)
    if years < 0 or years % years_per_quaver != 0 { continue }
    if phrase(cue.beat, bar).get(years / years_per_quaver) is some(pitch) {
      notes.push(Note { pitch, loudness: 0.7 })
    }
  }

  notes
}

fn left_hand(bar: Bar, beat: Int) -> List<Note> {
  if beat == 0 { return [Note { pitch: bar.bass, loudness: 0.6 }] }
  bar.chord.map(pitch => Note { pitch, loudness: 0.17 })
}

fn phrase(beat: Beat, bar: Bar) -> List<Int> {
  match beat {
    :made(gesture) => figure(gesture).map(step => bar.chord[step])
    :answered(gesture) => figure(gesture).map(step => bar.chord[step] + 24)
    :looked_up | :returned => [bar.chord[1] + 24]
    :bumped => [bar.bass + 1]
    :rushed => [73, 68, 63, 58, 51, 44, 37]
    :relented | :touched => List.filled_by(9, i => bar.chord[i % 3] + 12 * (i / 3))
    :married(:granted) => [0, 1, 2, 1, 2].map(step => bar.chord[step] + 24) + [bar.chord[0] + 36]
    :married(:quarreled) => [86, 85, 86, 85, 50, 44, 38]
    :shared(_) | :married(_) => []
  }
}

// A gesture's shape, as steps of the chord.
fn figure(gesture: Gesture) -> List<Int> {
  match gesture {
    :linger => [2, 1]
    :sway => [0, 2, 0, 2, 1]
    :nudge => [0, 1, 2]
  }
}
