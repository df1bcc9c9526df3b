import /site/src/rules/courtship { Courtship }
import /site/src/rules/meltwater
import /site/src/rules/players { coax, hold, play_out, sway, touch }
import /site/src/words/gazetteer

type Move = creep(u8, u8) | hurry(u8, u8) | dance | reach_out

fn somewhere(x: u8, y: u8) -> Point { point(F64(x) * 5.0, F64(y) * 3.1) }

fn perform(edit film: Courtship, move: Move) {
  match move {
    :creep(x, y) => coax(edit film, somewhere(x, y), 700)
    :hurry(x, y) => hold(edit film, somewhere(x, y), 300)
    :dance => sway(edit film)
    :reach_out => if film.she.is_willing() { touch(edit film) }
  }

  hold(edit film, none, 220)
}

test "any whole film ends with both at home, two rivers, and a map that can be read" (
  seed: u8,
  moves: [Move; 6],
) {
  set_time_limit(300s)
  var film = Courtship(seed)
  while film.is_courting() {
    for move in moves { perform(edit film, move) }
  }

  play_out(edit film)
  rivers = meltwater.rivers(film.chronicle)
  expect film.he.ice.snout().distance_to(rivers.his[0]) < 30.0
  expect film.she.ice.snout().distance_to(rivers.hers[0]) < 30.0

  entries = gazetteer.entries(film.chronicle, "Eira")
  for entry in entries {
    place = entry.landform.form.place()
    expect valley.frame.has(place) and entry_at([entry], place) == entry.number
  }

  lettered = labels(entries)
  for i, label in lettered { expect not lettered[..i].any(other => label.overlaps(other)) }
}

test "pointing at a lake names the lake, and not the ground that it has drowned" {
  var film = Courtship(1)
  coax(edit film, point(150.0, 600.0), 600)
  play_out(edit film)
  entries = gazetteer.entries(film.chronicle, "Eira")
  expect entry_at(entries, point(150.0, 600.0)).map(at => entries[at].name) == "Lake Um"
}
