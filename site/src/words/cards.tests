import /site/src/rules/geometry { point }
import /site/src/rules/players { hold, sway }
import /site/src/rules/temperament { Temperament }

expect [9, 10, 19, 23, 100].map(in_words) == [
  "Nine hundred",
  "One thousand",
  "Nineteen hundred",
  "Two thousand three hundred",
  "Ten thousand",
]

test "the card says how long she really took to look up, and then gives way to her answer" {
  seed = List.filled_by(20, i => Temperament(i).nature).find(:wistful) else panic("none is wistful")
  var film = Courtship(seed)
  hold(edit film, none, 899)
  expect showing(film) is none
  hold(edit film, none, 1)
  expect showing(film)?.line == "Nine hundred years later, she looked up."
  hold(edit film, none, 330)
  expect showing(film)?.line == "She, too, said nothing. It was thrilling."
  hold(edit film, none, 330)
  expect showing(film) is none
}

test "a repeated gesture gets a fresh remark" {
  var film = Courtship(1)
  hold(edit film, none, 2000)
  sway(edit film)
  expect showing(film)?.line == "He attempted a dance."
  hold(edit film, none, 3000)
  sway(edit film)
  expect showing(film)?.line == "Nine billion tons, and light on his feet."
}

test "a rush is remarked on for as long as a card shows" {
  var hasty = Courtship(1)
  while hasty.he.icebergs.is_empty() { hasty.pass_year(point(1010.0, 380.0)) }
  hold(edit hasty, none, 329)
  expect showing(hasty)?.line == "It was all too sudden. Parts of him fell off."
}

test "a small matter doesn't interrupt the first card" {
  var film = Courtship(1)
  sway(edit film)
  expect film.cues.size == 1
  expect showing(film)?.line == "He had admired her since the Pleistocene."
}
