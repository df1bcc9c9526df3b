// Helpers for the page tests, which work in the valley's own units.
import test_tabs { BrowserTab, TestColor, becomes_true, css, open_tab, wait }
import /site/src/rules/geometry { Point, point }
import /site/src/rules/temperament { Temperament }

// The projector keeps time at four frames a second, and the tests are much quicker.
pub fn take_seat(address: Str = "/?glacier=1") -> BrowserTab {
  tab = open_tab(address)
  tab.set_frame_rate(4)
  begin_film(tab)
  tab
}

// However a test came to the opening card, the address has to name the glacier who's on it.
pub fn begin_film(tab: BrowserTab) {
  seed = tab.address().replace("/?glacier=", "").to_int() else panic("{tab.address()} names nobody")
  her = Temperament(seed)
  expect tab.has_text(css(".opening"), "{her.name}, who is said to be {her.nature.name}.")
  tab.click("Begin")
}

fn zoom(tab: BrowserTab) -> F64 { tab.bounding_box(css("canvas")).width / 1280.0 }

pub fn lead_to(tab: BrowserTab, x: F64, y: F64) {
  tab.point_at(css("canvas"), x * zoom(tab), y * zoom(tab))
}

pub fn color_at(tab: BrowserTab, x: F64, y: F64) -> TestColor {
  tab.color_at(css("canvas"), x * zoom(tab), y * zoom(tab))
}

// It tries several points, since any one of them may be on a fold or an eyebrow.
pub fn has_ice_at(tab: BrowserTab, x: F64, y: F64) -> Bool {
  [-30.0, -15.0, 0.0, 15.0, 30.0].any(aside => color_at(tab, x + aside, y + aside / 2.0).b > 210)
}

pub fn year(tab: BrowserTab) -> Int {
  shown = tab.texts(css(".year"))[0]
  shown.replace("Year ", "").replace(",", "").to_int() else panic("the year reads {shown}")
}

pub fn remark(tab: BrowserTab) -> Text { tab.texts(css(".remark p")).join(" ") }

pub fn is_water(color: TestColor) -> Bool { color.b > color.r + 30 and color.b > 130 }
pub fn is_ink(color: TestColor) -> Bool { color.r < 100 and color.g < 100 and color.b < 100 }

pub fn has_water_at(tab: BrowserTab, x: F64, y: F64) -> Bool {
  [-2.0, 0.0, 2.0].any(aside => is_water(color_at(tab, x + aside, y + aside)))
}

pub fn see_the_end(tab: BrowserTab) {
  tab.click("Skip to the thaw")
  wait(19s)
  expect remark(tab) == "The End"
}

// The colors at every `step` from one place, to the right or downward.
pub fn colors_along(tab: BrowserTab, from: Point, step: Point, count: Int) -> List<TestColor> {
  scale = zoom(tab)
  List.filled_by(count, i => {
    place = (from + step * F64(i)) * scale
    tab.color_at(css("canvas"), place.x, place.y)
  })
}

pub fn rivers_leaving(tab: BrowserTab) -> Int {
  var rivers = 0, last_water = -9
  for i, color in colors_along(tab, point(200.0, 790.0), point(3.0, 0.0), 300) {
    if not is_water(color) { continue }

    // A glint may run down the middle.
    if i - last_water > 3 { rivers += 1 }
    last_water = i
  }

  rivers
}

pub fn hold_key(tab: BrowserTab, key: Str, time: Duration) {
  tab.key_down(key)
  wait(time)
  tab.key_up(key)
}

// He sways and lingers until she's willing, and waits for her. They touch 95 units to the east.
pub fn win_her(tab: BrowserTab, waiting_at: Point = point(290.0, 440.0)) {
  while year(tab) < 8000 and not remark(tab).starts_with("Something in her had begun") {
    for key in ["down", "up", "down", "up"] { hold_key(tab, key, 750ms) }
    _ = becomes_true(5s, () => remark(tab).starts_with("Something in her had begun"))
  }

  lead_to(tab, waiting_at.x, waiting_at.y)
  wait(15s)
  tab.key_down("right")
  expect becomes_true(5s, () => remark(tab).starts_with("They touched."))
  tab.key_up("right")
}

pub fn saved_postcard(tab: BrowserTab) -> List<u8> {
  earlier = tab.downloads().size
  tab.click("Save a postcard")
  expect becomes_true(30s, () => tab.downloads().size == earlier + 1)
  tab.downloads()[earlier].body
}
