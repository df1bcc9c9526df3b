import /site/src/helpers/players { beats, hold, play_out }
import ./geometry { point }
import ./valley

test "left alone, he hesitates for all ten thousand years, and both go home" {
  var film = Courtship(1)
  play_out(edit film)
  expect beats(film) == [:made(:linger), :looked_up, :answered(:linger)]
  his = film.chronicle.events.filter(event => event.who == :he)
  expect his == [Event { year: 1, who: :he, place: point(290.0, 440.0), deed: :hesitated(10_000) }]
  expect film.he.ice.snout().distance_to(valley.refuge(:his)) < 1.0
  expect film.she.ice.snout().distance_to(valley.refuge(:hers)) < 1.0
}

test "a lead that's far outside the picture, or isn't a number, keeps him on the valley floor" {
  var film = Courtship(1)
  hold(edit film, point(each(F64.nan(), -1e300), each(F64.infinity(), F64.nan(), -5.0)), 900)
  snout = film.he.ice.snout()
  expect valley.floor.nearest(snout).distance_to(snout) < 1.0
}
