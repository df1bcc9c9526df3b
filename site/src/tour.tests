import test_tabs { BrowserTab, becomes_true, css, wait }
import ./helpers/seats {
  color_at, has_ice_at, has_water_at, hold_key, is_water, lead_to, remark, rivers_leaving,
  see_the_end, take_seat, win_her,
}
import ./rules/geometry { point }
import ./rules/temperament { Temperament }

with test_tabs

test "doing nothing leaves his lake and her tarn, and pointing at one tells its story" {
  set_time_limit(120s)
  tab = take_seat()
  see_the_end(tab)
  expect tab.texts(css(".gazetteer strong"))
    == ["Lake Um", "Perhaps Tarn", "{Temperament(1).name}’s Glen"]
  expect tab.texts(css(".summary"))
    == ["2 lakes, 1 valley, 0 gifts, and two rivers that never meet."]
  expect tab.count(css(".gazetteer h3")) == 0

  unlit = color_at(tab, 250.0, 445.0)
  lead_to(tab, 250.0, 445.0)
  wait(500ms)
  expect remark(tab) == "Lake Um"
  expect tab.texts(css(".remark small")) == ["In the year 1, he hesitated here for 10,000 years."]
  expect color_at(tab, 250.0, 445.0).r > unlit.r + 40
  lead_to(tab, 640.0, 700.0)
  expect remark(tab) == "The End"
  tab.click(css(".gazetteer button", showing: "Perhaps Tarn"))
  expect remark(tab) == "Perhaps Tarn"
}

test "a choice from the list stays lit while the mouse moves over the picture" {
  set_time_limit(120s)
  tab = take_seat()
  see_the_end(tab)
  tab.click(css(".gazetteer button", showing: "Perhaps Tarn"))
  lead_to(tab, 640.0, 700.0)
  lead_to(tab, 250.0, 445.0)
  expect remark(tab) == "Perhaps Tarn"

  tab.pointer_down()
  tab.pointer_up()
  expect remark(tab) == "Lake Um"
  lead_to(tab, 640.0, 700.0)
  expect remark(tab) == "The End"
  tab.click(css(".gazetteer button", showing: "Perhaps Tarn"))
  tab.press("escape")
  expect remark(tab) == "The End"
}

type Step =
  | choose_tarn
  | choose_lake
  | point_at_lake
  | point_at_grass
  | click_lake
  | tap_grass
  | escape
  | other_key
  | leave
  | save

// What the card should say, and whether that was chosen from the list.
data Showing { name: Text = "The End", is_held: Bool = false }

fn Showing.after(self, step: Step) -> Showing {
  match step {
    :choose_tarn => Showing { name: "Perhaps Tarn", is_held: true }
    :choose_lake => Showing { name: "Lake Um", is_held: true }
    :click_lake => Showing { name: "Lake Um" }
    :tap_grass => Showing {}
    :point_at_lake if not @is_held => Showing { name: "Lake Um" }
    :point_at_grass if not @is_held => Showing {}
    :escape if @is_held => Showing {}
    else => self
  }
}

fn perform(tab: BrowserTab, step: Step) {
  match step {
    :choose_tarn => tab.click(css(".gazetteer button", showing: "Perhaps Tarn"))
    :choose_lake => tab.click(css(".gazetteer button", showing: "Lake Um"))
    :point_at_lake => lead_to(tab, 250.0, 445.0)
    :point_at_grass => lead_to(tab, 640.0, 700.0)
    :click_lake => {
      lead_to(tab, 250.0, 445.0)
      tab.pointer_down()
      tab.pointer_up()
    }
    :tap_grass => tab.tap(css("canvas"))
    :escape => tab.press("escape")
    :other_key => tab.press("a")
    :leave => tab.hover(css(".year"))
    :save => tab.click("Save a postcard")
  }
}

test "a choice lasts until another, a click, a tap or Escape, and then pointing works again" {
  set_time_limit(300s)
  tab = take_seat()
  see_the_end(tab)
  (lake, tarn) = (color_at(tab, 250.0, 445.0), color_at(tab, 1022.0, 416.0))
  var showing = Showing {}
  for second in Step.all {
    for step in [:choose_tarn, second, :point_at_lake, :escape, :point_at_grass] {
      perform(tab, step)
      showing = showing.after(step)
      wait(500ms)
      expect remark(tab) == showing.name
      expect (color_at(tab, 250.0, 445.0) != lake) == (showing.name == "Lake Um")
      expect (color_at(tab, 1022.0, 416.0) != tarn) == (showing.name == "Perhaps Tarn")
    }
  }
}

test "a nudged boulder brings a pink stone, which still stands on his side at the end" {
  set_time_limit(120s)
  tab = take_seat()
  lead_to(tab, 430.0, 510.0)
  wait(10s)
  expect becomes_true(20s, () => remark(tab) == "She let fall a pebble, quite by accident.")
  see_the_end(tab)

  // A first gift stops 60 to the right of him, and 105 below.
  stone = color_at(tab, 487.0, 606.0)
  expect (stone.r, stone.g, stone.b) == (242, 160, 170)
  lead_to(tab, 490.0, 615.0)
  expect remark(tab) == "{Temperament(1).name}’s Gift"
}

test "an esker that his lake has drowned can still be chosen from the list" {
  set_time_limit(120s)
  tab = take_seat()
  for key in ["down", "up", "down", "up"] { hold_key(tab, key, 750ms) }
  see_the_end(tab)
  tab.click(css(".gazetteer button", showing: "Foxtrot Esker"))
  expect remark(tab) == "Foxtrot Esker"
}

test "a patient suitor gets to touch her, and their rivers join at his nose" {
  set_time_limit(300s)
  tab = take_seat()
  win_her(tab)
  lead_to(tab, 640.0, 620.0)
  wait(20s)
  expect [638.0, 642.0, 646.0].any(x => color_at(tab, x, 630.0).r < 70)
  expect has_ice_at(tab, 580.0, 600.0) and has_ice_at(tab, 700.0, 600.0)

  // He waited at (290, 440), and she came to about 145 from him. Her edge was 50 nearer.
  see_the_end(tab)
  expect has_water_at(tab, 385.0, 440.0) and tab.has_text(css(".summary"), "that become one.")
  expect tab.texts(css(".gazetteer h3")) == ["The courtship", "Ever after"]
  expect not tab.has_text(css(".summary"), "garden")
  expect rivers_leaving(tab) == 1
  lead_to(tab, 385.0, 440.0)
  expect remark(tab) == "The Meeting of the Waters"
}

test "a lake just below the meeting shows, and is named and lit at its water, and not on the grass" {
  set_time_limit(600s)
  tab = take_seat()
  for (x, y, time) in [(598.0, 526.0, 14s), (480.0, 509.0, 7s)] {
    lead_to(tab, x, y)
    wait(time)
  }

  win_her(tab, waiting_at: point(480.0, 509.0))
  see_the_end(tab)

  // There's no room where he stood, so its water is 20 units lower.
  lead_to(tab, 604.0, 526.0)
  wait(500ms)
  expect remark(tab) != "Lake Um" and not has_water_at(tab, 604.0, 526.0)
  lead_to(tab, 640.0, 60.0)
  wait(500ms)
  unlit = color_at(tab, 604.0, 550.0)
  lead_to(tab, 604.0, 550.0)
  wait(500ms)
  expect is_water(unlit) and remark(tab) == "Lake Um"
  expect color_at(tab, 604.0, 550.0).r > unlit.r + 40
}
