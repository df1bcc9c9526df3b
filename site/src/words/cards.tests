import /site/src/helpers/players { await_wish, doting_lead, hold, hurry, sway, wedded }
import /site/src/rules/geometry { Point, point }
import /site/src/rules/temperament { Temperament }

expect [9, 10, 19, 23, 100].map(in_words) == [
  "Nine hundred",
  "One thousand",
  "Nineteen hundred",
  "Two thousand three hundred",
  "Ten thousand",
]

test "the card says how long she really took to look up, and then gives way to her answer" {
  seed = List.filled_by(20, i => Temperament(i).nature).find(:wistful) else panic("none is wistful")
  var film = Courtship(seed)
  hold(edit film, none, 899)
  expect showing(film) is none
  hold(edit film, none, 1)
  expect showing(film)?.line == "Nine hundred years later, she looked up."
  hold(edit film, none, 330)
  expect showing(film)?.line == "She, too, said nothing. It was thrilling."
  hold(edit film, none, 330)
  expect showing(film) is none
}

test "a repeated gesture gets a fresh remark" {
  var film = Courtship(1)
  hold(edit film, none, 2000)
  sway(edit film)
  expect showing(film)?.line == "He attempted a dance."
  hold(edit film, none, 3000)
  sway(edit film)
  expect showing(film)?.line == "Nine billion tons, and light on his feet."
}

test "a rush is remarked on for as long as a card shows" {
  var hasty = Courtship(1)
  while hasty.he.icebergs.is_empty() { hasty.pass_year(point(1010.0, 380.0)) }
  hold(edit hasty, none, 329)
  expect showing(hasty)?.line == "It was all too sudden. Parts of him fell off."
}

test "a small matter doesn't interrupt the first card" {
  var film = Courtship(1)
  sway(edit film)
  expect film.cues.size == 1
  expect showing(film)?.line == "He had admired her since the Pleistocene."
}

test "a wish's card says what to do, at once, and so does any other card while the wish lasts" {
  (seed, line, aside) = each(
    (1, "She thought a picnic might be nice.", "Creep to the blanket, and keep still there."),
    (2, "She wondered if he still knew how to dance.", "To dance, lead them to and fro."),
    (
      10,
      "She felt that a boulder was in the wrong place.",
      "Creep up to any boulder, and push it.",
    ),
  )

  var film = wedded(seed)
  _ = await_wish(edit film)
  expect showing(film) == Card { since: film.year, line, aside }
  hold(edit film, none, 200)
  expect showing(film)?.line == "They stayed in for a century or two."
  expect showing(film)?.aside == aside
  hold(edit film, none, 800)
  expect showing(film) == Card { since: film.year, line: "She said that it didn’t matter." }
}

test "a tiff's card interrupts a wish's, and is followed by the lapse's and by making up" {
  var film = wedded(1, place: point(290.0, 440.0))
  _ = await_wish(edit film)
  hurry(edit film, point(1.0, 0.0), 162)
  expect showing(film)?.line == "She would not be hurried. A frost set in."
  hold(edit film, none, 180)
  expect showing(film)?.line == "She said that it didn’t matter."
  hold(edit film, none, 120)
  expect showing(film)?.line == "Three centuries later, they made up."
}

// The cards that are shown from now until this year, while the player gives these leads.
fn watch(edit film: Courtship, until: Int, lead: fn(Courtship) -> Point?) -> List<Card> {
  var seen = List<Card>()
  while film.year < until {
    film.pass_year(lead(film))
    if showing(film) is some(card) and card.since == film.year { seen.push(card) }
  }

  seen
}

test "a sway and a linger that grant nothing each have their card, however soon they come" {
  var film = wedded(1)
  _ = await_wish(edit film)
  (wished_in, front) = (film.year, film.front())
  seen = watch(edit film, wished_in + 900, now => {
    years = now.year - wished_in
    if years >= 130 { return none }
    front + point(0.0, if years / 35 % 2 == 0 { -60.0 } else { 60.0 })
  })

  expect seen[..2].map(card => card.line) == [their_lines(:sway)[0], their_lines(:linger)[0]]
}

test "every kind of card of theirs has three wordings of its own" {
  news = Gesture.all.map(it => News.wished(it)) + [News.granted, :lapsed, :quarreled, :made_up]
  all = news.flat_map(it => married_lines(it)) + Gesture.all.flat_map(it => their_lines(it))
  expect Set.of(all).size == 30
}

type Husband = doting | idle | restless | hasty

fn lead_of(husband: Husband, film: Courtship) -> Point? {
  match husband {
    :doting => doting_lead(film)
    :idle => none
    :restless => film.front() + point(0.0, if film.year / 30 % 2 == 0 { 90.0 } else { -90.0 })
    :hasty => point(if film.year / 700 % 2 == 0 { 1280.0 } else { 0.0 }, 640.0)
  }
}

test "all her news is shown, and the wordings come in turn, even when cards are crowded out" {
  set_time_limit(120s)
  var film = wedded(2)
  husband = each(Husband.all)
  seen = watch(edit film, 9999, now => lead_of(husband, now)).map(card => card.line)
  for beat in Set.of(film.cues.map(cue => cue.beat).filter(it => it is :married(_) | :shared(_))) {
    choices = lines(beat, 0)
    shown = seen.filter(line => choices.has(line))
    expect shown == List.filled_by(shown.size, i => choices[i % 3])
    if beat is :married(_) {
      expect shown.size == film.cues.count(cue => cue.beat == beat)
    }
  }
}

test "if he does nothing, the film has just these cards" {
  var film = Courtship(1)
  first = showing(film) else panic("the film opens with a card")
  seen = [first] + watch(edit film, courtship.last_year, _ => none)
  expect seen.map(card => (card.since, card.line)) == [
    (0, "He had admired her since the Pleistocene."),
    (1100, "Eleven hundred years later, she looked up."),
    (1314, "She, too, said nothing. It was thrilling."),
    (2500, "The mammoths had begun to gossip."),
    (5000, "Half their time had gone. He did not like to hurry."),
    (8000, "Only two thousand years remained."),
    (9500, "Then came the last and longest winter."),
    (10_000, "And then, all of a sudden, it was spring."),
    (10_330, "The ground had remembered everything."),
    (10_660, "Well. There would be other ice ages."),
  ]
  expect seen[2].aside == "She seemed especially fond of that."
}
