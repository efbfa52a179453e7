// Under Challenge and Set, no words cover the craters.
import random
import test_tabs { BoundingBox, BrowserTab, css, wait }
import ../codes { five_code, high_code, long_key_code }
import ../copying { Copying }
import ../helpers { tank_with }
import ../link { Link }
import ../places { point }
import ./browsing {
  NoClipboard, answer, answer_pairs, click, open_page, place, play_round, press_and_slip, prompt,
  try_it, wait_for_question,
}

with test_tabs

// The craters' middles from left to right, and the height of the sand in each column.
data Terrain { middles: List<Int>, heights: List<F64> }

fn terrain_of(code: Str) -> Terrain {
  lineup = Link.read(code)?.lineup else panic("no link")
  middles = lineup.craters.map(it => it.middle).sorted()
  Terrain { middles, heights: tank_with(lineup).surface }
}

fn level_terrain(take middles: List<Int>) -> Terrain {
  Terrain { middles, heights: List.filled(640, 150.0) }
}

// The part of the window that each column of sand fills, going by the letters and the ruler.
fn sand_boxes(tab: BrowserTab, terrain: Terrain) -> List<BoundingBox> {
  letters = tab.bounding_boxes(css(".letter")).map(box => box.x + box.width / 2.0)
  scale = (letters[1] - letters[0]) / F64(terrain.middles[1] - terrain.middles[0])
  number = tab.bounding_boxes(css(".ruler"))[0]
  depth = tab.texts(css(".ruler"))[0].replace(" mm", "").replace("+", "-").to_float()
    else panic("no depth")
  floor = number.y + number.height / 2.0 + (150.0 - depth) * scale
  canvas = tab.bounding_box(css("canvas"))
  List.filled_by(640, column => {
    x = letters[0] + F64(column - terrain.middles[0]) * scale
    y = max(floor - terrain.heights[column] * scale, canvas.y)
    BoundingBox { x, y, width: scale, height: canvas.y + canvas.height - y }
  })
}

// Whatever the heading says is all in the window, and lies over nothing but air.
fn expect_words_clear(tab: BrowserTab, terrain: Terrain) {
  page = tab.bounding_box(css("main"))
  words = tab.bounding_boxes(css("h1, hgroup p, .caption"))
  others =
    tab.bounding_boxes(css(".letter, .ruler, .dock, .stage button")) + sand_boxes(tab, terrain)
  for box in words {
    expect 0.0 <= box.x <= page.width - box.width and 0.0 <= box.y <= page.height - box.height
    expect others.filter(other => other.overlaps(box)) == []
    expect words.count(other => other.overlaps(box)) == 1
  }

  expect not tab.overflows_horizontally(css(".stage > header"))
}

// Touches the highest sand in the middle half of the window, just under its surface.
fn touch_blanket(tab: BrowserTab, terrain: Terrain) {
  canvas = tab.bounding_box(css("canvas"))
  central = sand_boxes(tab, terrain).filter(box => 0.25 < box.x / canvas.width < 0.75)
  column = central.min_by(box => box.y) else panic("no sand")
  tab.point_at(css("canvas"), column.x, column.y - canvas.y + 2.0 * column.width)
  tab.pointer_down()
  tab.pointer_up()
  wait(50ms)
  expect tab.count(css(".caption > *")) == 2
}

// The smallest windows that are promised, and then some of every shape, which are mostly short.
fn some_windows(seed: Int) -> List<(Int, Int)> {
  var chance = random.new(seed), windows: List<(Int, Int)> = [(667, 320), (2560, 320), (320, 568)]
  for _ in 0..2 {
    windows.push((chance.between(667, 1100), chance.between(320, 700)))
    windows.push((chance.between(1100, 2560), chance.between(320, 900)))
    windows.push((chance.between(320, 440), chance.between(568, 900)))
  }

  windows
}

// The keyboard's crosshair has a hint of its own, and a caption mustn't move what was touched.
fn expect_words_clear_through_touch(tab: BrowserTab, terrain: Terrain) {
  wait(2s)
  tab.press_in(css("canvas"), "escape")
  expect_words_clear(tab, terrain)
  if tab.is_visible(css(".crosshair small")) {
    tip = tab.bounding_box(css(".crosshair small"))
    craters = tab.bounding_boxes(css(".letter, .ruler")) + sand_boxes(tab, terrain)
    expect not craters.any(box => box.overlaps(tip))
  }

  canvas = tab.bounding_box(css("canvas"))
  touch_blanket(tab, terrain)
  expect_words_clear(tab, terrain)
  expect tab.bounding_box(css("canvas")) == canvas
}

test "where there's room, a caption takes the place of neither the title nor the hint" {
  set_time_limit(120s)
  (width, height) = each((1280, 720), (390, 844))
  tab = open_page(width, height)
  for label in ["Set", "Chalk 640"] { click(tab, label) }
  expect tab.count(css("h1, hgroup p, .caption")) == 3
}

test "on a phone, no words cover a question's craters, before or after a grain is touched" {
  set_time_limit(480s)
  (width, height) = each((667, 320), (800, 390), (844, 340), (390, 844))
  terrain = terrain_of(five_code)
  tab = open_page(width, height, address: "/#{five_code}")
  tab.set_frame_rate(20)
  wait_for_question(tab)
  for letter in ["A", "B", "C", "D", "A"] {
    wait(2s)
    expect_words_clear(tab, terrain)
    touch_blanket(tab, terrain)
    expect_words_clear(tab, terrain)
    answer(tab, "Crater {letter}")
  }

  expect prompt(tab).starts_with("You read 5 of 5 right.")
}

test "on a phone held sideways, neither the hint nor a refusal covers a plan's letters" {
  set_time_limit(120s)
  terrain = level_terrain([130, 320, 510])
  tab = open_page(667, 320)
  for label in ["Set", "Small"] { click(tab, label) }
  for x in [320.0, 130.0, 510.0] { press_and_slip(tab, point(x, 140.0)) }
  expect tab.texts(css(".letter")) == ["A 2nd", "B 1st", "C 3rd"]
  expect_words_clear(tab, terrain)

  letters = tab.bounding_boxes(css(".letter"))
  press_and_slip(tab, point(380.0, 140.0))
  expect tab.texts(css(".refusal")) == ["Two rims would touch or cross."]
  expect tab.bounding_boxes(css(".letter")) == letters
  expect_words_clear(tab, terrain)
}

test "in any window, no words cover a round's letters, ruler or sand, from its first question on" {
  set_time_limit(2400s)
  (seed, code) = each((1, five_code), (2, high_code))
  terrain = terrain_of(code)
  tab = open_page(address: "/#{code}")
  tab.set_frame_rate(20)
  play_round(tab, () => {
    for (width, height) in some_windows(seed * 10 + tab.count(css(".right, .wrong"))) {
      // Coming back to the question has the page choose its view for this window.
      tab.resize(width, height)
      for label in ["Paint", "Challenge"] { click(tab, label) }
      expect_words_clear_through_touch(tab, terrain)
    }
  })
}

test "in any window, no words cover a plan or its try, even beside a long answer key" {
  set_time_limit(600s)
  terrain = terrain_of(long_key_code)
  tab = open_page()
  click(tab, "Set")
  for (span, middles) in [("Small", [50, 160, 390]), ("Medium", [280]), ("Large", [530])] {
    place(tab, span, middles)
  }

  tab.set_frame_rate(20)
  for (width, height) in some_windows(1) + some_windows(2) {
    tab.resize(width, height)
    wait(50ms)
    expect_words_clear(tab, level_terrain(terrain.middles))
    canvas = tab.bounding_box(css("canvas"))
    press_and_slip(tab, point(630.0, 140.0))
    click(tab, "Saffron 1,570")
    expect tab.count(css(".refusal, .caption")) == 2 and tab.bounding_box(css("canvas")) == canvas
    expect_words_clear(tab, level_terrain(terrain.middles))
    for label in ["Saffron 1,570", "Choose crater A"] { click(tab, label) }
  }

  expect try_it(tab).count(line => line.contains("aren't asked about")) == 3
  tab.set_frame_rate(20)
  for (width, height) in some_windows(3) + some_windows(4) {
    tab.resize(width, height)
    expect_words_clear_through_touch(tab, terrain)
    for _ in 0..2 { click(tab, "Saffron 1,570") }
  }
}

test "no words cover the letters when a link that can't be copied crowds a low window"
    with Copying = NoClipboard {} {
  set_time_limit(240s)
  terrain = terrain_of(five_code)
  tab = open_page(667, 320, address: "/#{five_code}")
  tab.set_frame_rate(20)
  answer_pairs(tab, "A B C D")
  click(tab, "Copy link")
  expect tab.is_visible("Link")
  expect_words_clear_through_touch(tab, terrain)
  answer(tab, "Crater A")
  expect_words_clear(tab, level_terrain(terrain.middles))
}
