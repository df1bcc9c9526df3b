import ./courtship { Courtship }
import ./players { hold, play_out, touch, touch_year, wedded, woo }

// All their news, dated from the touch.
fn news_of(film: Courtship) -> List<(Int, News)> {
  film.cues.filter_map(cue => {
    if cue.beat is :married(news) { (cue.year - touch_year(film), news) } else { none }
  })
}

test "left alone, she wishes for each thing in turn, and each wish lapses" {
  var film = wedded(1)
  expect film.year < 6000
  play_out(edit film)
  expect news_of(film) == [
    (400, :wished(:linger)), (1400, :lapsed), (1700, :wished(:sway)), (2700, :lapsed),
    (3000, :wished(:nudge)), (4000, :lapsed), (4300, :wished(:linger)), (5300, :lapsed),
  ]
}

test "she begins with her favorite gesture's wish" {
  (seed, favorite) = each((1, Gesture.linger), (2, Gesture.sway), (10, Gesture.nudge))
  var film = wedded(seed)
  hold(edit film, none, 400)
  expect news_of(film) == [(400, :wished(favorite))]
}

fn wedded_in(year: Int) -> Courtship {
  var film = Courtship(1)
  woo(edit film)
  hold(edit film, none, 8000 - film.year)
  var rehearsal = copy film
  touch(edit rehearsal)
  hold(edit film, none, year - rehearsal.year)
  touch(edit film)
  expect touch_year(film) == year
  film
}

test "she makes a wish in year 9,000, but none later" {
  year = each(8600, 8601)
  var film = wedded_in(year)
  play_out(edit film)
  expect news_of(film) == if year == 8600 { [(400, :wished(:linger)), (1400, :lapsed)] } else { [] }
}

test "with no touch she wishes for nothing" {
  var film = Courtship(1)
  play_out(edit film)
  expect not film.cues.any(cue => cue.beat is :married(_))
}
