import /site/src/helpers/players { grant, hold, hurry, touch, wedded, woo }
import /site/src/rules/geometry { point }

fn right_hand(film: Courtship, from: Int, to: Int) -> List<Int> {
  notes = List.filled_by(to - from, i => from + i).flat_map(year => notes_in(film, year))
  notes.filter(note => note.loudness == 0.7).map(note => note.pitch)
}

test "he sighs low, she looks up, and then she sighs high" {
  var film = Courtship(1)
  hold(edit film, none, 2000)
  expect right_hand(film, 0, 2000).map(pitch => pitch > 72) == [false, false, true, true, true]
}

test "the tune is played once they've touched" {
  var film = Courtship(1)
  woo(edit film)
  expect right_hand(film, 8640, 8800).is_empty()
  touch(edit film)
  expect right_hand(film, 8640, 8800) == [69, 72, 76]
}

test "a granting and a tiff each have a phrase, which goes higher than the tune" {
  var film = wedded(2)
  grant(edit film)
  granted_in = film.year
  expect right_hand(film, granted_in - 200, granted_in).all(pitch => pitch <= 81)
  expect right_hand(film, granted_in, granted_in + 130).any(pitch => pitch >= 88)

  while film.is_ice_age() and not film.is_sulking() { hurry(edit film, point(1.0, 0.0), 1) }
  phrase = right_hand(film, film.year, film.year + 130).filter(pitch => not (67 <= pitch <= 81))
  expect phrase == [86, 85, 86, 85, 50, 44, 38]
}
