import /site/src/rules/players { hold, touch, woo }

fn right_hand(film: Courtship, from: Int, to: Int) -> List<Int> {
  notes = List.filled_by(to - from, i => from + i).flat_map(year => notes_in(film, year))
  notes.filter(note => note.loudness == 0.7).map(note => note.pitch)
}

test "he sighs low, she looks up, and then she sighs high" {
  var film = Courtship(1)
  hold(edit film, none, 2000)
  expect right_hand(film, 0, 2000).map(pitch => pitch > 72) == [false, false, true, true, true]
}

test "the tune is played once they've touched" {
  var film = Courtship(1)
  woo(edit film)
  expect right_hand(film, 8640, 8800).is_empty()
  touch(edit film)
  expect right_hand(film, 8640, 8800) == [69, 72, 76]
}
