// What's painted on the finished map.
import test_tabs { BrowserTab, becomes_true, css, open_tab, wait }
import ./helpers/maps { Letterer, map_of }
import ./helpers/players { hold, play_out }
import ./helpers/seats {
  begin_film, remark, color_at, colors_along, has_water_at, is_ink, is_water, lead_to,
  rivers_leaving, see_the_end, take_seat,
}
import ./rules/courtship { Courtship }
import ./rules/geometry { Area, point }
import ./rules/meltwater
import ./rules/valley

with test_tabs

test "hesitating all the way across paints every lake, with land between his water and hers" {
  set_time_limit(300s)
  tab = take_seat(address: "/?glacier=57051")
  stops = List.filled_by(14, i => 340.0 + 47.0 * F64(i))
  for x in stops {
    lead_to(tab, x, 480.0)
    wait(7s)
  }

  see_the_end(tab)
  lead_to(tab, 640.0, 60.0)
  wait(500ms)
  for x in stops { expect has_water_at(tab, x, 486.0) }
  expect rivers_leaving(tab) == 2

  // Somewhere, 8 units of the valley's green floor cross the whole chain.
  expect stops[..13].any(x => [19.5, 27.5].all(aside => {
    floor = colors_along(tab, point(x + aside, 456.0), point(0.0, 4.0), 13)
    not floor.any(is_water) and floor.any(color => color.g > color.r + 35)
  }))
}

test "the finished map has its lettering, its boulders and running water" {
  set_time_limit(120s)
  var film = Courtship(1)
  play_out(edit film)
  tab = take_seat()
  see_the_end(tab)
  lettered = map_of(film).letterer().labels()
  expect lettered.size == 3
  for label in lettered {
    letters = colors_along(tab, label.center - point(25.0, 0.0), point(1.0, 0.0), 50)
    expect letters.any(is_ink) and letters.count(color => color.r > 225) > 10
  }

  for boulder in film.boulders {
    stone = color_at(tab, boulder.to.x - 6.0, boulder.to.y - 6.0)
    expect (stone.r, stone.g, stone.b) == (141, 132, 120)
  }

  stream = meltwater.rivers(film.chronicle).his.filter(place => 600.0 < place.y < 660.0)
  before = stream.map(place => color_at(tab, place.x, place.y))
  wait(500ms)
  expect before.any(is_water) and before != stream.map(place => color_at(tab, place.x, place.y))
}

// He's led to (430, 510) and waits there for her gift, both on the page and in the film whose
// lettering is returned.
fn wait_for_her_gift(tab: BrowserTab) -> Letterer {
  begin_film(tab)
  lead_to(tab, 430.0, 510.0)
  expect becomes_true(40s, () => remark(tab) == "She let fall a pebble, quite by accident.")
  see_the_end(tab)
  var film = Courtship(8)
  hold(edit film, point(430.0, 510.0), 2000)
  play_out(edit film)
  map_of(film).letterer()
}

// It measures the name by its pale halo, at the foot of the letters. In the narrowest of the fonts,
// it's six ems long.
fn expect_gift_to_be_legible(tab: BrowserTab, letterer: Letterer) {
  width = tab.bounding_box(css("canvas")).width
  label = letterer.labels(width: width.to_int_clamped())[0]
  expect label.name == "Rosalind’s Gift"
  row = colors_along(
    tab,
    label.center + point(-170.0, F64(label.size) * 0.25),
    point(2.0, 0.0),
    171,
  )
  is_halo = row.map(color => color.r > 215 and color.g > 215 and color.b > 190)
  letters = (is_halo.find_last_where(it => it) else 0) - (is_halo.find_where(it => it) else 0)
  expect F64(letters) * 2.0 * width / 1280.0 / 6.0 >= 11.0
}

fn open_on_a_phone() -> BrowserTab {
  tab = open_tab("/?glacier=8")
  tab.set_frame_rate(4)
  tab.resize(390, 800)
  tab
}

test "on an upright phone, her gift's name is lettered at 11 pixels or more" {
  set_time_limit(300s)
  tab = open_on_a_phone()
  expect_gift_to_be_legible(tab, wait_for_her_gift(tab))
}

test "the names stay legible as the window changes, or the phone is turned" {
  set_time_limit(300s)
  tab = open_on_a_phone()
  letterer = wait_for_her_gift(tab)
  for (width, height) in [
    (800, 390), (320, 568), (568, 320), (1280, 800), (600, 960), (1280, 300), (390, 800),
  ] {
    tab.resize(width, height)
    wait(1s)
    expect_gift_to_be_legible(tab, letterer)
  }
}

// The part of the picture that the card covers, in the valley's units.
fn card_area(tab: BrowserTab) -> Area {
  (card, picture) = (tab.bounding_box(css(".remark")), tab.bounding_box(css("canvas")))
  scale = 1280.0 / picture.width
  (left, top) = ((card.x - picture.x) * scale, (card.y - picture.y) * scale)
  Area { left, top, right: left + card.width * scale, bottom: top + card.height * scale }
}

fn expect_card_off_the_faces(tab: BrowserTab) {
  for side in valley.Side.all {
    expect not card_area(tab).overlaps(valley.refuge(side).surroundings(side.girth + 15.0))
  }
}

test "on a phone that's held sideways, the ending's cards keep off both faces" {
  set_time_limit(300s)
  tab = take_seat()
  see_the_end(tab)
  for (width, height) in [
    (640, 320), (844, 390), (568, 320), (932, 430), (1024, 560), (1280, 800),
  ] {
    tab.resize(width, height)
    wait(500ms)
    expect remark(tab) == "The End" and card_area(tab).bottom < 230.0
    expect_card_off_the_faces(tab)
    tab.click(css(".gazetteer button", showing: "Lake Um"))
    wait(500ms)
    expect remark(tab) == "Lake Um"
    expect_card_off_the_faces(tab)
    tab.press("escape")
    tab.hover(css(".year"))
  }
}
