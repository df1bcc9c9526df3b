// A stranded lake's brook, as it's seen on the page.
import test_tabs { BrowserTab, TestColor, css, wait }
import ./helpers/png
import ./helpers/seats {
  color_at, colors_along, is_water, lead_to, remark, saved_postcard, take_seat,
}
import ./picture/raster { column_at, row_at }
import ./rules/geometry { Point, point }

with test_tabs

// He keeps still at (150, 560) for 300 years or so, and then goes home for good.
fn strand_lake_um() -> BrowserTab {
  tab = take_seat()
  for (x, y, time) in [
    (220.0, 500.0, 2s),
    (150.0, 560.0, 10s),
    (220.0, 500.0, 2s),
    (290.0, 440.0, 6s),
  ] {
    lead_to(tab, x, y)
    wait(time)
  }

  tab.click("Skip to the thaw")
  tab
}

// The middle of the water that crosses this line between the lake and his river, if there's any.
fn brook_at(tab: BrowserTab, x: F64) -> Point? {
  colors = colors_along(tab, point(x, 515.0), point(0.0, 0.8), 70)
  (top, bottom) = (try colors.find_where(is_water), try colors.find_last_where(is_water))
  expect bottom - top < 7
  point(x, 515.0 + F64(top + bottom) * 0.4)
}

const crossings = [190.0, 205.0, 220.0, 235.0, 250.0, 265.0, 280.0]

test "the thaw uncovers a brook from Lake Um, which is on the postcard and shows on a phone" {
  set_time_limit(300s)
  tab = strand_lake_um()
  wait(1s)
  expect brook_at(tab, 235.0) is none
  wait(18s)
  expect remark(tab) == "The End" and tab.has_text(css(".summary"), "4 lakes, 3 valleys")
  expect not tab.has_text(css(".gazetteer"), "rook")
  course = crossings.map(x => brook_at(tab, x) else panic("the brook is dry at {x}"))

  card = png.decode(saved_postcard(tab))
  for place in course {
    expect [-1, 0, 1].any(down => {
      is_water(card.color_at(40 + column_at(place.x), 40 + row_at(place.y) + down))
    })
  }

  // A name's line may cross it.
  tab.resize(390, 800)
  wait(1s)
  expect crossings.count(x => brook_at(tab, x) is not none) >= crossings.size - 1
}

test "pointing at the brook names Lake Um, and the two are lit together" {
  set_time_limit(300s)
  tab = strand_lake_um()
  wait(19s)
  halfway = brook_at(tab, 240.0) else panic("there's no brook")
  places = [point(140.0, 560.0), halfway, brook_at(tab, 280.0) else panic("there's no brook")]
  unlit = places.map(it => color_at(tab, it.x, it.y))

  lead_to(tab, halfway.x, halfway.y)
  expect remark(tab) == "Lake Um" and count_lit(tab, places, unlit) == 3
  for aside in [-30.0, 30.0] {
    lead_to(tab, halfway.x, halfway.y + aside)
    expect remark(tab) != "Lake Um"
  }

  tab.click(css(".gazetteer button", showing: "Lake Nearly"))
  expect count_lit(tab, places, unlit) == 0
  tab.click(css(".gazetteer button", showing: "Lake Um"))
  expect count_lit(tab, places, unlit) == 3
}

fn count_lit(tab: BrowserTab, places: [Point], unlit: [TestColor]) -> Int {
  wait(500ms)
  List
    .filled_by(places.size, i => Int(color_at(tab, places[i].x, places[i].y).r) - unlit[i].r)
    .count(gain => gain > 20)
}
