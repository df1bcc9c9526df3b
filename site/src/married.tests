// Plays their life together on the page. Winning her takes a while, so it's all one film.
import test_tabs { BrowserTab, TestColor, becomes_true, css, wait }
import ./helpers/seats {
  color_at, colors_along, hold_key, is_ink, lead_to, remark, see_the_end, take_seat, win_her,
}
import ./picture/thoughts
import ./rules/couple
import ./rules/geometry { Point, point }
import ./rules/valley

with test_tabs

fn is_gingham(color: TestColor) -> Bool { color.r > 160 and color.g < 90 and color.b < 90 }
fn is_wicker(color: TestColor) -> Bool { color.r > 170 and 125 < color.g < 175 and color.b < 110 }
fn is_petal(color: TestColor) -> Bool { color.r > 215 and color.g > 185 and color.b < 150 }
fn is_granite(color: TestColor) -> Bool { 90 < color.r < 160 and 80 < color.b < 150 }
fn is_paper(color: TestColor) -> Bool { color.r > 215 and color.g > 215 and color.b > 205 }

// What her bubble shows, going by its colors, while the couple stand here.
fn thought(tab: BrowserTab, front: Point) -> Text {
  bubble = thoughts.bubble_at(couple.snout_beside(front, :hers))
  center = point(bubble.left + bubble.right, bubble.top + bubble.bottom) / 2.0
  if not colors_along(tab, center + point(-10.0, 58.0), point(5.0, 0.0), 5).all(is_paper) {
    return "nothing"
  }

  row = colors_along(tab, center + point(-40.0, -8.0), point(3.0, 0.0), 30)
  if row.count(is_wicker) > 6 { return "a basket" }
  if row.count(is_granite) > 12 { return "a boulder" }
  if row.count(is_ink) >= 3 and row.count(is_paper) > 18 { "notes" } else { "a blank" }
}

// The middle of the red that's on the ground around them, if there's any.
fn blanket_near(tab: BrowserTab, front: Point) -> Point? {
  var sum = Point {}, count = 0
  for y in -20..160 by 11 {
    for x in -200..200 by 17 {
      place = front + point(F64(x), F64(y))
      if is_gingham(color_at(tab, place.x, place.y)) {
        sum += place
        count += 1
      }
    }
  }

  if count == 0 { none } else { sum / F64(count) }
}

// How many yellow flowers there are across the brow of her snout.
fn wreath(tab: BrowserTab, snout: Point) -> Int {
  var petals = 0
  for y in -78..-40 by 4 {
    petals += colors_along(tab, snout + point(-44.0, F64(y)), point(4.0, 0.0), 17).count(is_petal)
  }

  petals
}

fn await_remark(tab: BrowserTab, time: Duration, line: Str) {
  expect becomes_true(time, () => remark(tab) == line)
}

// She wishes for a picnic, and they have it. Returns the place.
fn have_a_picnic(tab: BrowserTab) -> Point {
  start = point(380.0, 560.0)
  lead_to(tab, start.x, start.y)
  await_remark(tab, 8s, "She thought a picnic might be nice.")
  wait(1s)
  expect tab.texts(css(".remark small")) == ["Creep to the blanket, and keep still there."]
  expect thought(tab, start) == "a basket" and wreath(tab, couple.snout_beside(start, :hers)) == 0
  spot = couple.ground.nearest(blanket_near(tab, start) else panic("no spot is marked"))
  expect 110.0 < start.distance_to(spot) < 190.0
  lead_to(tab, spot.x, spot.y)
  await_remark(tab, 12s, "It was just what she had wanted.")
  wait(500ms)
  expect thought(tab, spot) == "nothing" and blanket_near(tab, spot) is none
  spot
}

test "on an upright phone they have a picnic, a dance and a tiff, and the ending remembers them" {
  set_time_limit(600s)
  tab = take_seat()
  tab.resize(390, 800)
  win_her(tab)
  picnic = have_a_picnic(tab)

  await_remark(tab, 6s, "She wondered if he still knew how to dance.")
  wait(1s)
  one_flower = wreath(tab, couple.snout_beside(picnic, :hers))
  expect thought(tab, picnic) == "notes" and one_flower > 0
  ballroom = point(660.0, 550.0)
  lead_to(tab, ballroom.x, ballroom.y)
  wait(7s)
  for key in ["right", "left", "right", "left"] { hold_key(tab, key, 750ms) }
  await_remark(tab, 1s, "She was so pleased that something bloomed.")

  // They move on, so that no lake covers the dance's garden.
  doorstep = point(540.0, 545.0)
  lead_to(tab, doorstep.x, doorstep.y)
  await_remark(tab, 6s, "She felt that a boulder was in the wrong place.")
  wait(3s)
  expect thought(tab, doorstep) == "a boulder"
  expect wreath(tab, couple.snout_beside(doorstep, :hers)) > one_flower

  tab.key_down("shift")
  hold_key(tab, "left", 4s)
  tab.key_up("shift")
  expect remark(tab) == "She would not be hurried. A frost set in."
  await_remark(tab, 4s, "Three centuries later, they made up.")

  see_the_end(tab)
  tab.resize(1280, 800)
  wait(1s)
  expect tab.has_text(css(".summary"), " gifts, 2 gardens, and two rivers that become one.")
  expect wreath(tab, valley.refuge(:hers)) > one_flower
  expect_two_parts(tab)
  expect flowers_at(tab, picnic) == "lilies" and flowers_at(tab, ballroom) == "daisies"
  for (place, name) in [
    (picnic, "Sandwich Gardens"),
    (picnic + point(0.0, 24.0), "Lake Contentment"),
    (ballroom, "The Ballroom Beds"),
  ] {
    lead_to(tab, place.x, place.y)
    expect remark(tab) == name
  }

  tab.click(css(".gazetteer button", showing: "Huff Crag"))
  expect remark(tab) == "Huff Crag"
}

fn expect_two_parts(tab: BrowserTab) {
  expect tab.texts(css(".gazetteer h3")) == ["The courtship", "Ever after"]
  ever_after = tab.texts(css(".gazetteer ol:last-of-type span"))
  expect ever_after[0].ends_with("they first touched, exactly here.")
  expect ever_after.all(story => story.contains(", they "))
  expect not tab.texts(css(".gazetteer ol:first-of-type span"))
    .any(story => story.contains(", they "))
}

fn flowers_at(tab: BrowserTab, center: Point) -> Text {
  colors =
    [-4.0, 0.0, 4.0].flat_map(y => colors_along(tab, center + point(-12.0, y), point(1.0, 0.0), 25))
  (pink, white) =
    (colors.count(it => it.r > 240 and it.g < 200 and it.b > 190), colors.count(is_paper))
  if pink > 10 and white == 0 {
    "lilies"
  } else if white > 10 and pink == 0 {
    "daisies"
  } else {
    "{pink} pink, {white} white"
  }
}

test "after the touch, the thread is red for any lead that would bring a tiff" {
  set_time_limit(600s)
  tab = take_seat()
  win_her(tab)
  front = point(320.0, 600.0)

  // In the quarter of a second before the thread is drawn, they creep 3 units toward the lead.
  for (reach, is_red) in [(143.0, false), (156.0, true), (163.0, true)] {
    lead_to(tab, front.x, front.y)
    wait(12s)
    lead_to(tab, front.x + reach, front.y)
    wait(250ms)
    color = color_at(tab, front.x + reach + 8.0, front.y)
    expect if is_red { color.r > color.g + 60 } else { color.g > 180 }
  }
}
