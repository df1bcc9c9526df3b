import /site/src/helpers/chronicles { recorded }
import /site/src/helpers/players { hold, hold_key, play_out }
import /site/src/rules/chronicle { Deed }
import /site/src/rules/courtship { Courtship }
import /site/src/rules/geometry { Point, point }

fn entries_for(deeds: [(Int, Who, Deed)]) -> List<Entry> {
  events = deeds.map(((year, who, deed)) => Event { year, who, place: Point {}, deed })
  entries(landscape.survey(recorded(events)), "Eira")
}

test "landforms are named, told and counted in the order of their dates" {
  found = entries_for([
    (1500, :she, :gave(Point {})),
    (20, :he, :hesitated(2400)),
    (2420, :he, :approached([Point {}])),
    (3000, :he, :hesitated(150)),
    (4000, :both, :touched),
  ])

  expect found.map(entry => "{entry.name}: {entry.story}") == [
    "Lake Um: In the year 20, he hesitated here for 2,400 years.",
    "Eira’s Gift: In the year 1,500, she sent this stone over to his side.",
    "Hopeful Valley: In the year 2,420, he came toward her.",
    "Lake Nearly: In the year 3,000, he stood here for 150 years, on the point of speaking.",
    "The Meeting of the Waters: In the year 4,000, they first touched, exactly here.",
  ]
  expect summary(found) == "2 lakes, 1 valley, 1 gift, and two rivers that become one."
}

test "no two landforms share a name, however many there are" {
  found = entries_for(List.filled_by(60, year => (year, Who.all[year % 3], Deed.hesitated(200))))
  expect Set.of(found.map(entry => entry.name)).size == 60
}

// A story, with its year taken out.
fn wording(entry: Entry) -> Text {
  entry.story.replace(entry.landform.cause.year.with_commas(), "")
}

test "nine approaches of hers have nine entries, and no wording comes twice in any four" {
  found = entries_for(List.filled_by(9, i => (1000 + i, Who.she, Deed.approached([Point {}]))))
  expect found.size == 9
  for i, entry in found { expect entry.story.starts_with("In the year 1,00{i}, she ") }
  for i in 0..6 { expect Set.of(found[i..i + 4].map(wording)).size == 4 }
}

const way: List<Point> = [Point {}]

const told_often: List<(Who, Deed)> = [
  (:he, :hesitated(777)), (:she, :hesitated(777)), (:both, :hesitated(777)),
  (:he, :swayed(Point {})), (:she, :swayed(Point {})), (:both, :swayed(Point {})),
  (:he, :approached(way)), (:she, :approached(way)), (:he, :wandered(way)), (:she, :wandered(way)),
  (:both, :flowed_together(way)),
]

test "each kind of journey, hesitation and sway takes its own four wordings in turn" (
  kinds: [u8; 60],
) {
  deeds = List.filled_by(60, i => told_often[kinds[i] % told_often.size])

  // They're recorded out of order, as long deeds are.
  found = entries_for(List.filled_by(60, i => (9000 - i, deeds[i].0, deeds[i].1)))
  for (who, deed) in told_often {
    alike = found.filter(it => it.landform.cause.who == who and it.landform.cause.deed == deed)
    for i, entry in alike {
      pronoun = ["he", "she", "they"][Int(who)]
      expect entry.story.starts_with(
        "In the year {entry.landform.cause.year.with_commas()}, {pronoun} "
      )
      expect entry.story.contains("777 years") == (deed is :hesitated(_))
      expect not alike[max(0, i - 3)..i].any(earlier => wording(earlier) == wording(entry))
    }
  }
}

test "a furrow of the couple's is told as theirs" {
  found = entries_for([(700, :he, :nudged(Point {})), (7000, :both, :nudged(Point {}))])
  expect found.map(entry => "{entry.name}: {entry.story}") == [
    "Present Furrow: In the year 700, he nudged a boulder her way.",
    "Left a Bit Furrow: In the year 7,000, they moved a boulder.",
  ]
}

test "a garden's story has her wish, and the summary counts gardens after the gifts" {
  found = entries_for([
    (1500, :she, :gave(Point {})),
    (4000, :both, :touched),
    (5000, :both, :granted(:linger)),
    (6000, :both, :granted(:sway)),
    (7000, :both, :granted(:nudge)),
  ])

  expect found[2..].map(entry => "{entry.name}: {entry.story}") == [
    "Sandwich Gardens: In the year 5,000, they had the picnic that she had wished for.",
    "The Ballroom Beds: In the year 6,000, they had the dance that she had wished for.",
    "The Rockery: In the year 7,000, they moved a boulder, as she had wished.",
  ]
  expect summary(found) == "0 lakes, 0 valleys, 1 gift, 3 gardens, and two rivers that become one."
  expect summary(found[..3]).contains("1 gift, 1 garden, and")
}

// Plays the rest of the film with no lead, and returns its list.
fn list_at_the_end(edit film: Courtship) -> List<Entry> {
  play_out(edit film)
  entries(landscape.survey(film.chronicle), film.she.temperament.name)
}

test "a valley is dated by the journey that made it, and not by a small step long before" {
  var film = Courtship(1)
  hold_key(edit film, point(1.0, 0.0), 30)
  hold(edit film, none, 4970)
  hold_key(edit film, point(1.0, 0.0), 600)
  found = list_at_the_end(edit film)
  expect found[..5].map(entry => entry.name)
    == ["Lake Um", "Perhaps Tarn", "Nevada’s Glen", "Hopeful Valley", "Lake Nearly"]
  year = found[3].landform.cause.year
  expect 5000 <= year <= 5060
  expect found[3].story == "In the year {year.with_commas()}, he came toward her."
  expect summary(found).starts_with("4 lakes, 2 valleys, 0 gifts")
}

test "a valley that he begins at once is dated in the first 60 years" {
  var film = Courtship(1)
  hold_key(edit film, point(1.0, 0.0), 600)
  first = list_at_the_end(edit film)[0]
  expect first.name == "Hopeful Valley" and first.landform.cause.year <= 60
}

fn line_of(entry: Entry) -> Text { "{entry.name}. {entry.story}" }

test "a second rush cuts her first retreat short, and both retreats are listed" {
  var film = Courtship(1)
  hold(edit film, none, 1200)
  hold(edit film, point(1010.0, 380.0), 800)
  found = list_at_the_end(edit film)
  expect film.cues.filter(cue => cue.beat is :rushed | :returned).map(cue => (cue.year, cue.beat))
    == [(1499, :rushed), (1864, :rushed), (2464, :returned)]
  expect found.filter(entry => entry.landform.form is :moraines(_)).map(line_of) == [
    "The Cold Shoulders. In the year 1,499, she retreated for 365 years.",
    "Good Day Sir Moraines. In the year 1,864, she retreated for 600 years.",
  ]
  expect summary(found) == "4 lakes, 3 valleys, 0 gifts, and two rivers that never meet."
}

test "a rush in the last 40 years leaves its ponds, but no moraines" {
  var film = Courtship(1)
  hold(edit film, none, 9700)
  while film.is_ice_age() { film.pass_year(film.she.ice.snout()) }
  found = list_at_the_end(edit film)
  expect found.last().map(line_of)
    == "The Blunder Ponds. In the year 9,966, he rushed at her, and shed 4 icebergs."
  expect not found.any(entry => entry.landform.form is :moraines(_))
}

test "after his tenth lake, the names begin again with a number" {
  var film = Courtship(1)
  for _ in 0..5 {
    for down in [1.0, -1.0] {
      hold(edit film, none, 300)
      hold_key(edit film, point(0.0, down), 100)
    }
  }

  found = list_at_the_end(edit film)
  his = found.filter(it => it.landform.cause.who == :he and it.landform.form is :lake(_, _))
  expect his[9].name == "Lake After You"
  expect line_of(his[10])
    == "Lake Um No. 2. In the year 4,015, he thought it over here for 5,986 years."
  expect summary(found).starts_with("20 lakes, 9 valleys, 0 gifts")
}
