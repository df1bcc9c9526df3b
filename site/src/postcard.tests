import test_tabs { BrowserTab, becomes_true, css, open_blank_tab, wait }
import ./helpers/maps { map_of }
import ./helpers/players { play_out }
import ./helpers/png { Image }
import ./helpers/seats {
  begin_film, color_at, is_ink, is_water, lead_to, saved_postcard, see_the_end,
}
import ./picture/raster
import ./rules/courtship { Courtship }

with test_tabs

// With less motion the finished picture keeps quite still, so two postcards of it are the same.
fn finished_film() -> BrowserTab {
  tab = open_blank_tab()
  tab.set_reduced_motion(true)
  tab.visit("/?glacier=1")
  tab.set_frame_rate(4)
  begin_film(tab)
  see_the_end(tab)
  tab
}

// The width of each word on a line of italics, in ems. It's read at the height of the small
// letters.
fn word_widths(card: Image, middle: Int, size: Int) -> List<F64> {
  var words = List<(Int, Int)>()
  for x in size..card.width - size {
    is_inked = List
      .filled_by(size / 2, i => i - size / 4)
      .any(y => is_ink(card.color_at(x - y / 4, middle + y)))
    if not is_inked { continue }
    if words.last() is some((_, end)) and x - end < size / 4 {
      words[words.size - 1].1 = x
    } else {
      words.push((x, x))
    }
  }

  words.map(((start, end)) => F64(end - start + 1) / F64(size))
}

// A test can't read, but it can see that each word is there, and is as long as it should be.
fn expect_lettering(card: Image, middle: Int, size: Int, text: Str) {
  (widths, words) = (word_widths(card, middle, size), text.split(' ').list())
  expect widths.size == words.size
  for i, word in words {
    narrow = word.bytes.count(letter => "fijlrt,.".has(letter))
    expect widths[i].is_near(0.3 * F64(narrow) + 0.5 * F64(word.size - narrow), 0.45)
  }
}

test "the postcard shows the landscape unlit, with her name and the summary beneath" {
  set_time_limit(300s)
  tab = finished_film()
  places = [(250, 445), (300, 420), (1016, 413), (960, 425), (640, 700), (640, 60), (232, 232)]
  unlit = places.map(((x, y)) => color_at(tab, F64(x) + 0.4, F64(y) + 0.4))
  plain = saved_postcard(tab)

  tab.click(css(".gazetteer button", showing: "Lake Um"))
  wait(500ms)
  expect color_at(tab, 250.0, 445.0).r > unlit[0].r + 40
  saved = saved_postcard(tab)
  card = png.decode(saved)
  expect (card.width, card.height) == (1680, 1190) and saved.size > 500_000
  expect is_water(unlit[0])
  expect places.map(((x, y)) => card.color_at(40 + (x * 10 + 4) / 8, 40 + (y * 10 + 4) / 8))
    == unlit
  expect_lettering(card, 1094, 46, "A Very Slow Courtship of Nevada")
  expect_lettering(card, 1146, 27, "2 lakes, 1 valley, 0 gifts, and two rivers that never meet.")
  expect saved == plain

  // Nor is a landform lit that was only pointed at.
  tab.click(css("canvas"))
  lead_to(tab, 1010.0, 410.0)
  wait(500ms)
  expect color_at(tab, 1016.0, 413.0).r > unlit[2].r + 40
  expect saved_postcard(tab) == plain
}

test "the postcard is lettered as on a wide screen, wherever it's saved" {
  set_time_limit(300s)
  tab = finished_film()
  wide = saved_postcard(tab)
  card = png.decode(wide)
  var film = Courtship(1)
  play_out(edit film)
  for label in map_of(film).letterer().labels() {
    row = raster.row_at(label.center.y)
    columns = List.filled_by(60, i => raster.column_at(label.center.x) - 30 + i)
    printed = columns.map(column => card.color_at(40 + column, 40 + row))
    expect printed.any(is_ink)
    expect printed
      == columns.map(column => color_at(tab, (F64(column) + 0.5) * 0.8, (F64(row) + 0.5) * 0.8))
  }

  tab.resize(320, 568)
  wait(1s)
  expect saved_postcard(tab) == wide
}
