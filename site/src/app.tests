import random
import test_tabs { BoundingBox, BrowserTab, becomes_true, css, open_tab, wait }
import ./codes {
  first_code, five_code, high_code, long_key_code, one_pair_code, right_to_left_code,
  unsettled_code,
}
import ./helpers { tank_with }
import ./link { Link }
import ./page/browsing {
  NoClipboard, answer, answer_pairs, choices, click, coral_and_cobalt, expect_ruler_in_sight,
  first_tally, hover, hue_at, letter_places, look, marks, open_mode, open_page, place, play_round,
  press_and_slip, prompt, reload, tally_of, touch, try_it, wait_for_question,
}
import ./places { point }

with test_tabs

test "the craters are still there after the GPU is lost" {
  set_time_limit(120s)
  tab = open_page()
  touch(tab, 320.0, 280.0)
  wait(2s)
  tab.lose_gpu(1s)
  wait(3s)
  look(tab, () => expect (hue_at(tab, 320.0, 143.0), hue_at(tab, 60.0, 143.0)) == (:dark, :red))
}

test "a brush that's let go while the GPU is lost paints no more" {
  set_time_limit(120s)
  tab = open_page()
  click(tab, "Paint")
  hover(tab, 300.0, 120.0)
  let_go_without_gpu(tab)
  counts = tally_of(tab)
  hover(tab, 300.0, 20.0)
  wait(50ms)
  expect tally_of(tab) == counts
}

test "no kind of press outlasts a lost GPU" {
  set_time_limit(240s)
  (mode, y) = each(("Throw", 250.0), ("Throw", 120.0), ("Paint", 120.0))
  tab = open_page()
  click(tab, mode)
  before = tab.screen()
  hover(tab, 300.0, y)
  let_go_without_gpu(tab)
  hover(tab, 200.0, 20.0)
  wait(50ms)
  expect tab.screen() == before
  if y > 150.0 { look(tab, () => expect hue_at(tab, 299.0, y + 1.0) == :dark) }
}

fn let_go_without_gpu(tab: BrowserTab) {
  tab.pointer_down()
  wait(50ms)
  tab.lose_gpu(1s)
  wait(100ms)
  tab.pointer_up()
  wait(3s)
}

test "a browser with no GPU is told so" {
  tab = open_tab("/")
  expect tab.is_visible("This page needs a browser with WebGPU.")
}

test "left alone, the page digs a crater by itself" {
  set_time_limit(120s)
  tab = open_page(has_demo: true)
  wait(3s)
  look(tab, () => expect (hue_at(tab, 320.0, 143.0), hue_at(tab, 60.0, 143.0)) == (:dark, :red))
}

test "on a phone, the tank keeps most of the screen, and no control is cut off" {
  set_time_limit(120s)
  (width, height) = each((390, 800), (800, 390))
  tab = open_page(width, height)
  expect tab.bounding_box(css("canvas")).height > F64(height) * 0.65
  expect not tab.overflows_horizontally(css(".dock"))
}

fn canvas_heights(tab: BrowserTab) -> List<F64> {
  var heights = List<F64>()
  for width in 340..1600 by 45 {
    tab.resize(width, 560)
    heights.push(tab.bounding_box(css("canvas")).height)
  }

  tab.resize(692, 560)
  wait(50ms)
  heights
}

test "at any width, the tank stays put whatever the tally says" {
  set_time_limit(240s)
  tab = open_page()
  at_rest = canvas_heights(tab)
  click(tab, "Boulder")
  touch(tab, 320.0, 160.0)
  click(tab, "Pause")
  expect not tab.has_text(css(".total"), " 0 moving")
  expect canvas_heights(tab) == at_rest

  click(tab, "Paint")
  click(tab, "Paint with clay")
  with_eight_colors = canvas_heights(tab)
  touch(tab, 320.0, 60.0)
  expect tally_of(tab).size == 9 and canvas_heights(tab) == with_eight_colors
  click(tab, "Pinstripes")
  expect tally_of(tab).size == 3 and canvas_heights(tab) == with_eight_colors
}

test "the arrow keys pass through Paint on the way to the challenge, and the craters outlast that" {
  set_time_limit(120s)
  tab = open_page()
  touch(tab, 320.0, 160.0)
  tab.focus("Throw")
  for label in ["Paint", "Challenge", "Set", "Throw"] {
    tab.press("right")
    wait(50ms)
    expect tab.texts(css("[aria-selected=true]")) == [label]
  }

  expect not tab.is_disabled("Smooth") and not tab.is_disabled("Replay")
}

test "a stone can be dropped with only the keyboard" {
  set_time_limit(120s)
  tab = open_page()
  tab.focus("Zoom in")
  tab.press("shift+tab")
  tab.press("space")
  wait(600ms)
  expect not tab.is_disabled("Undo") and not tab.has_text(css(".total"), " 0 moving")
}

// The crosshair starts in the middle, a quarter of the way down, and an arrow moves it 10 pixels.
fn drag_by_keys(tab: BrowserTab, down_before: Int, down: Int, right: Int) {
  tab.focus(css("canvas"))
  for _ in 0..down_before { tab.press("down") }
  tab.key_down("space")
  for _ in 0..down { tab.press("down") }
  for _ in 0..right { tab.press("right") }
  tab.key_up("space")
}

fn drag_by_mouse(tab: BrowserTab, down_before: Int, down: Int, right: Int) {
  box = tab.bounding_box(css("canvas"))
  (x, y) = (box.width / 2.0, (box.height / 4.0).floor() + F64(down_before * 10))
  tab.point_at(css("canvas"), x, y)
  tab.pointer_down()
  tab.point_at(css("canvas"), x + F64(right * 10), y + F64(down * 10))
  tab.pointer_up()
}

test "the keyboard aims, traces and paints just as the mouse does" {
  set_time_limit(360s)
  (mode, down_before) = each(("Throw", 2), ("Throw", 14), ("Paint", 14))
  var screens = List<Text>()
  for by_keys in [true, false] {
    // Tabs of one browser would share what was painted.
    tab = open_page(browser: if by_keys { "keys" } else { "mouse" })
    click(tab, mode)
    untouched = tab.screen()
    if by_keys {
      drag_by_keys(tab, down_before, 3, 4)
    } else {
      drag_by_mouse(tab, down_before, 3, 4)
    }

    wait(50ms)
    expect tab.screen() != untouched

    // The count of chalk that was thrown up tells one crater from another.
    if not tab.is_visible(css(".caption")) and mode == "Throw" {
      wait(5s)
      click(tab, "Chalk 3,840")
    }

    screens.push(tab.texts(css(".caption, .tally")).join(" "))
    tab.close()
  }

  expect screens[0] == screens[1]
}

test "the crosshair pans at the window's edge, and Escape takes back a stroke" {
  set_time_limit(180s)
  tab = open_page()
  click(tab, "Set")
  touch(tab, 320.0, 140.0)
  click(tab, "Zoom in")
  wait(2s)
  letter_before = tab.bounding_box(css(".letter")).x
  tab.focus(css("canvas"))
  for _ in 0..40 { tab.press("left") }
  wait(50ms)
  expect (tab.bounding_box(css(".letter")).x - letter_before - 60.0).abs() < 1.0

  click(tab, "Paint")
  tab.focus(css("canvas"))
  counts = tally_of(tab)
  tab.key_down("enter")
  for _ in 0..20 { tab.press("down") }
  wait(50ms)
  expect tally_of(tab) != counts
  tab.press("escape")
  tab.key_up("enter")
  wait(50ms)
  expect tally_of(tab) == counts
}

test "a plan can be made and changed with only the keyboard" {
  set_time_limit(120s)
  tab = open_page()
  tab.press_in("Throw", "end")
  wait(50ms)
  tab.press_in("Small", "enter")
  drag_by_keys(tab, 0, 0, 0)
  drag_by_keys(tab, 0, 0, 20)
  for _ in 0..30 { tab.press("left") }
  tab.press("space")
  wait(50ms)
  expect letter_places(tab) == [220.0, 520.0] and tab.texts(css(".letter")) == ["A 2nd", "B 1st"]

  for label in ["Move left", "Choose crater B", "Later"] {
    tab.press_in(label, "enter")
    wait(50ms)
  }

  expect letter_places(tab) == [210.0, 520.0] and tab.texts(css(".letter")) == ["A 1st", "B 2nd"]
  expect tab.is_disabled("Later") and not tab.is_disabled("Earlier")
  tab.press_in("Remove", "enter")
  wait(50ms)
  expect letter_places(tab) == [210.0] and tab.is_disabled("Remove")
}

test "if the browser won't copy a round's link, it's shown to be copied by hand"
    with Copying = NoClipboard {} {
  set_time_limit(240s)
  tab = open_page()
  click(tab, "Challenge")
  expect not tab.is_visible("Copy link")
  expect becomes_true(60s, () => tab.is_visible("Copy link"))
  expect not tab.is_visible("Link")
  click(tab, "Copy link")
  expect tab.is_visible("This browser won't copy the link. Select it, and copy it by hand.")
  expect Link.read(tab.value("Link").cut('#').1 else "")?.secret.craters.size == 3
}

test "a link plays on a phone as the class challenge, and leaves Throw and Set alone" {
  set_time_limit(240s)
  earlier = open_page(browser: "pupil")
  for label in ["Paint", "Moon"] { click(earlier, label) }
  earlier.close()

  tab = open_page(390, 844, browser: "pupil", address: "/#{first_code}")
  expect open_mode(tab) == "Challenge" and tab.is_visible("Stones are falling behind the curtain…")
  wait_for_question(tab)
  expect tally_of(tab) == first_tally and tab.texts(css(".progress")) == ["Class challenge"]
  expect marks(tab) == "..."
  for offered in ["A B", "B C", "A B C"] {
    expect choices(tab) == offered.words().list().map(letter => "Crater {letter}")
    wait(2s)
    expect_ruler_in_sight(tab)
    expect answer(tab, "Crater B").starts_with("Right!")
  }

  expect tab.is_visible("You read 3 of 3 right. The stones fell in the order B, C, A.")
  click(tab, "Throw")
  wait(3s)
  expect coral_and_cobalt(tab) == ["Coral 11,520", "Cobalt 3,840"]
  expect tab.is_disabled("Smooth") and tab.attribute("Demo", "aria-pressed") == "false"
  click(tab, "Set")
  expect tab.count(css(".letter")) == 0
}

test "a random round's link gives the same round, and another link can follow it in that tab" {
  set_time_limit(480s)
  sender = open_page()
  click(sender, "Challenge")
  for _ in 1..=2 {
    play_round(sender)
    click(sender, "Next round")
  }

  sent = play_round(sender)
  expect sender.texts(css(".progress")) == ["Round 3"] and sender.count(css(".letter")) == 5
  click(sender, "Copy link")
  code = (sender.copied() else "").cut('#').1 else panic("no code")
  sender.close()

  tab = open_page(browser: "pupil", address: "/#{code}")
  expect play_round(tab) == sent
  click(tab, "Next round")
  wait_for_question(tab)
  wait(1s)
  expect tab.texts(css(".progress")) == ["Round 1"] and tab.count(css(".letter")) == 3
  expect tab.address() == "/"

  tab.visit("/#{first_code}")
  wait(50ms)
  expect play_round(tab).has("You read 1 of 3 right. The stones fell in the order B, C, A.")
  expect tally_of(tab) == first_tally
}

test "a link that's damaged or has too few questions is refused, and the page opens on Throw" {
  set_time_limit(240s)
  code = each("{first_code[..39]}", first_code.replace("ec", "eC"), "%e0%", one_pair_code)
  tab = open_page(address: "/#{code}")
  expect becomes_true(60s, () => tab.is_visible("This link can't be opened. Ask for a new one."))
  wait(3s)
  expect open_mode(tab) == "Throw" and tab.is_disabled("Smooth")
  expect coral_and_cobalt(tab) == ["Coral 5,120", "Cobalt 7,680"]
  click(tab, "Challenge")
  expect tab.count(css(".refusal")) == 0
}

test "a class challenge keeps its marks through a throw in another tab, but not through a reload" {
  set_time_limit(240s)
  tab = open_page(address: "/#{first_code}")
  wait_for_question(tab)
  click(tab, "Crater A")
  verdict = tab.texts(css(".prompt"))
  for label in ["Throw", "Boulder"] { click(tab, label) }
  touch(tab, 320.0, 280.0)
  wait(6s)
  click(tab, "Challenge")
  expect tab.texts(css(".prompt")) == verdict and verdict[0].starts_with("Not quite.")
  expect tab.count(css(".progress .wrong")) == 1 and tally_of(tab) == first_tally

  click(tab, "Throw")
  wait(3s)
  look(tab, () => expect (hue_at(tab, 320.0, 135.0), hue_at(tab, 20.0, 143.0)) == (:dark, :red))
  click(tab, "Undo")
  expect tab.is_disabled("Smooth")

  reload(tab)
  wait_for_question(tab)
  expect choices(tab) == ["Crater A", "Crater B"] and tab.count(css(".progress .wrong")) == 0
}

test "the ruler is in sight, in millimeters and clear of the buttons, at every zoom" {
  set_time_limit(240s)
  (width, height) = each((1280, 720), (390, 844), (800, 390))
  tab = open_page(width, height)
  expect tab.texts(css(".ruler")) == ["0 mm", "50", "100", "150"]
  for _ in 0..4 {
    expect_ruler_in_sight(tab)
    click(tab, "Zoom in")
    wait(1s)
  }

  // Two fingers pan up into the air, by steps that are too short to pinch.
  fingers = [(1, 20.0), (2, 370.0)]
  for (finger, x) in fingers { tab.finger_down(css("canvas"), x, 5.0, finger: finger) }
  for step in 1..=6 {
    for (finger, x) in fingers {
      tab.finger_move(css("canvas"), x, F64(step * height / 10), finger: finger)
    }
  }

  wait(50ms)
  expect tab.texts(css(".ruler"))[0].starts_with("+")
  expect_ruler_in_sight(tab)
}

test "a link that's put into a teacher's own tab opens each time, and leaves their work alone" {
  set_time_limit(240s)
  tab = open_page()
  touch(tab, 320.0, 160.0)
  click(tab, "Set")
  place(tab, "Small", [100])
  for _ in 0..2 {
    tab.visit("/#{first_code}")
    wait(50ms)
    expect open_mode(tab) == "Challenge" and tally_of(tab) == first_tally
    click(tab, "Set")
    expect letter_places(tab) == [100.0]
  }

  click(tab, "Throw")
  expect not tab.is_disabled("Undo") and not tab.is_disabled("Replay")
}

// Tabs to a control, and presses Enter on it.
fn choose_by_keys(tab: BrowserTab, label: Str) {
  for _ in 0..30 {
    if not tab.is_focused(label) { tab.press("tab") }
  }

  expect tab.is_focused(label)
  tab.press("enter")
  wait(50ms)
}

test "a plan's key names the oldest, its link is as it was, and the keyboard alone can answer it" {
  set_time_limit(360s)
  teacher = open_page()
  click(teacher, "Set")
  place(teacher, "Medium", [500, 320, 140])
  expect try_it(teacher) == [
    "B is older than A.",
    "C is older than B.",
    "C is the oldest.",
    "The whole order is settled.",
  ]
  expect teacher.value("Link").ends_with("/#{right_to_left_code}")
  teacher.close()

  tab = open_page(browser: "pupil", address: "/#{right_to_left_code}")
  wait_for_question(tab)
  for letter in ["B", "C", "C"] {
    for label in ["Crater {letter}", "Go on"] { choose_by_keys(tab, label) }
  }

  expect prompt(tab) == "You read 3 of 3 right. The stones fell in the order C, B, A."
}

test "a random round ends by asking for the oldest, and its link asks the same in another browser" {
  set_time_limit(1920s)
  sender = open_page()
  var sent = List<Text>()
  while not sent.any(line => line.ends_with("in the order A, B, C.")) {
    for label in ["Throw", "Challenge"] { click(sender, label) }
    sent = play_round(sender)
  }

  expect sent.filter(line => line.starts_with("Crater ")).join(" ").replace("Crater ", "")
    == "A B B C A B C"
  expect sent.has("Right! A is the oldest.")
    and prompt(sender).starts_with("You read 3 of 3 right.")
  click(sender, "Copy link")
  code = (sender.copied() else "").cut('#').1 else panic("no code")
  sender.close()
  expect play_round(open_page(browser: "pupil", address: "/#{code}")) == sent
}

test "on a phone, the last question's five buttons, five letters and ruler are all in sight" {
  set_time_limit(360s)
  (width, height) = each((390, 844), (800, 390), (320, 568))
  tab = open_page(width, height, address: "/#{five_code}")
  answer_pairs(tab, "A B C D")
  wait(3s)
  expect tab.texts(css(".letter")) == ["A", "B", "C", "D", "E"]
  expect choices(tab) == tab.texts(css(".letter")).map(letter => "Crater {letter}")
  expect_ruler_in_sight(tab)
  boxes = tab.bounding_boxes(css("[role=tabpanel] > button, .letter, .ruler, .progress"))
  for box in boxes {
    expect 0.0 <= box.x <= F64(width) - box.width and 0.0 <= box.y <= F64(height) - box.height
    expect boxes.count(other => other.overlaps(box)) == 1
  }

  tab.tap("Crater A")
  wait(50ms)
  expect prompt(tab) == "Right! A is the oldest."
  click(tab, "Go on")
  expect prompt(tab) == "You read 5 of 5 right. The stones fell in the order A, B, C, D, E."
}

// The craters' middles from left to right, and the height of the sand in each column.
data Terrain { middles: List<Int>, heights: List<F64> }

fn terrain_of(code: Str) -> Terrain {
  secret = Link.read(code)?.secret else panic("no link")
  middles = secret.craters.map(it => it.middle).sorted()
  Terrain { middles, heights: tank_with(secret).surface }
}

fn level_terrain(take middles: List<Int>) -> Terrain {
  Terrain { middles, heights: List.filled(640, 150.0) }
}

// The part of the window that each column of sand fills, going by the letters and the ruler.
fn sand_boxes(tab: BrowserTab, terrain: Terrain) -> List<BoundingBox> {
  letters = tab.bounding_boxes(css(".letter")).map(box => box.x + box.width / 2.0)
  scale = (letters[1] - letters[0]) / F64(terrain.middles[1] - terrain.middles[0])
  number = tab.bounding_boxes(css(".ruler"))[0]
  depth = tab.texts(css(".ruler"))[0].replace(" mm", "").replace("+", "-").to_float()
    else panic("no depth")
  floor = number.y + number.height / 2.0 + (150.0 - depth) * scale
  canvas = tab.bounding_box(css("canvas"))
  List.filled_by(640, column => {
    x = letters[0] + F64(column - terrain.middles[0]) * scale
    y = max(floor - terrain.heights[column] * scale, canvas.y)
    BoundingBox { x, y, width: scale, height: canvas.y + canvas.height - y }
  })
}

// Whatever the heading says is all in the window, and lies over nothing but air.
fn expect_words_clear(tab: BrowserTab, terrain: Terrain) {
  page = tab.bounding_box(css("main"))
  words = tab.bounding_boxes(css("h1, hgroup p, .caption"))
  others =
    tab.bounding_boxes(css(".letter, .ruler, .dock, .stage button")) + sand_boxes(tab, terrain)
  for box in words {
    expect 0.0 <= box.x <= page.width - box.width and 0.0 <= box.y <= page.height - box.height
    expect others.filter(other => other.overlaps(box)) == []
    expect words.count(other => other.overlaps(box)) == 1
  }

  expect not tab.overflows_horizontally(css(".stage > header"))
}

// Touches the highest sand in the middle half of the window, just under its surface.
fn touch_blanket(tab: BrowserTab, terrain: Terrain) {
  canvas = tab.bounding_box(css("canvas"))
  central = sand_boxes(tab, terrain).filter(box => 0.25 < box.x / canvas.width < 0.75)
  column = central.min_by(box => box.y) else panic("no sand")
  tab.point_at(css("canvas"), column.x, column.y - canvas.y + 2.0 * column.width)
  tab.pointer_down()
  tab.pointer_up()
  wait(50ms)
  expect tab.count(css(".caption > *")) == 2
}

test "on a phone, no words cover a question's craters, before or after a grain is touched" {
  set_time_limit(480s)
  (width, height) = each((667, 320), (800, 390), (844, 340), (390, 844))
  terrain = terrain_of(five_code)
  tab = open_page(width, height, address: "/#{five_code}")
  tab.set_frame_rate(20)
  wait_for_question(tab)
  for letter in ["A", "B", "C", "D", "A"] {
    wait(2s)
    expect_words_clear(tab, terrain)
    touch_blanket(tab, terrain)
    expect_words_clear(tab, terrain)
    answer(tab, "Crater {letter}")
  }

  expect prompt(tab).starts_with("You read 5 of 5 right.")
}

test "on a phone held sideways, neither the hint nor a refusal covers a plan's letters" {
  set_time_limit(120s)
  terrain = level_terrain([130, 320, 510])
  tab = open_page(667, 320)
  for label in ["Set", "Small"] { click(tab, label) }
  for x in [320.0, 130.0, 510.0] { press_and_slip(tab, point(x, 140.0)) }
  expect tab.texts(css(".letter")) == ["A 2nd", "B 1st", "C 3rd"]
  expect_words_clear(tab, terrain)

  letters = tab.bounding_boxes(css(".letter"))
  press_and_slip(tab, point(380.0, 140.0))
  expect tab.texts(css(".refusal")) == ["Two rims would touch or cross."]
  expect tab.bounding_boxes(css(".letter")) == letters
  expect_words_clear(tab, terrain)
}

// The smallest windows that are promised, and then some of every shape, which are mostly short.
fn some_windows(seed: Int) -> List<(Int, Int)> {
  var chance = random.new(seed), windows: List<(Int, Int)> = [(667, 320), (2560, 320), (320, 568)]
  for _ in 0..2 {
    windows.push((chance.between(667, 1100), chance.between(320, 700)))
    windows.push((chance.between(1100, 2560), chance.between(320, 900)))
    windows.push((chance.between(320, 440), chance.between(568, 900)))
  }

  windows
}

// The keyboard's crosshair has a hint of its own, and a caption mustn't move what was touched.
fn expect_words_clear_through_touch(tab: BrowserTab, terrain: Terrain) {
  wait(2s)
  tab.press_in(css("canvas"), "escape")
  expect_words_clear(tab, terrain)
  if tab.is_visible(css(".crosshair small")) {
    tip = tab.bounding_box(css(".crosshair small"))
    craters = tab.bounding_boxes(css(".letter, .ruler")) + sand_boxes(tab, terrain)
    expect not craters.any(box => box.overlaps(tip))
  }

  canvas = tab.bounding_box(css("canvas"))
  touch_blanket(tab, terrain)
  expect_words_clear(tab, terrain)
  expect tab.bounding_box(css("canvas")) == canvas
}

test "in any window, no words cover a round's letters, ruler or sand, from its first question on" {
  set_time_limit(2400s)
  (seed, code) = each((1, five_code), (2, high_code))
  terrain = terrain_of(code)
  tab = open_page(address: "/#{code}")
  tab.set_frame_rate(20)
  play_round(tab, () => {
    for (width, height) in some_windows(seed * 10 + tab.count(css(".right, .wrong"))) {
      // Coming back to the question has the page choose its view for this window.
      tab.resize(width, height)
      for label in ["Paint", "Challenge"] { click(tab, label) }
      expect_words_clear_through_touch(tab, terrain)
    }
  })
}

test "in any window, no words cover a plan or its try, even beside a long answer key" {
  set_time_limit(600s)
  terrain = terrain_of(long_key_code)
  tab = open_page()
  click(tab, "Set")
  for (span, middles) in [("Small", [50, 160, 390]), ("Medium", [280]), ("Large", [530])] {
    place(tab, span, middles)
  }

  tab.set_frame_rate(20)
  for (width, height) in some_windows(1) + some_windows(2) {
    tab.resize(width, height)
    wait(50ms)
    expect_words_clear(tab, level_terrain(terrain.middles))
    canvas = tab.bounding_box(css("canvas"))
    press_and_slip(tab, point(630.0, 140.0))
    click(tab, "Saffron 1,570")
    expect tab.count(css(".refusal, .caption")) == 2 and tab.bounding_box(css("canvas")) == canvas
    expect_words_clear(tab, level_terrain(terrain.middles))
    for label in ["Saffron 1,570", "Choose crater A"] { click(tab, label) }
  }

  expect try_it(tab).count(line => line.contains("aren't asked about")) == 3
  tab.set_frame_rate(20)
  for (width, height) in some_windows(3) + some_windows(4) {
    tab.resize(width, height)
    expect_words_clear_through_touch(tab, terrain)
    for _ in 0..2 { click(tab, "Saffron 1,570") }
  }
}

test "no words cover the letters when a link that can't be copied crowds a low window"
    with Copying = NoClipboard {} {
  set_time_limit(240s)
  terrain = terrain_of(five_code)
  tab = open_page(667, 320, address: "/#{five_code}")
  tab.set_frame_rate(20)
  answer_pairs(tab, "A B C D")
  click(tab, "Copy link")
  expect tab.is_visible("Link")
  expect_words_clear_through_touch(tab, terrain)
  answer(tab, "Crater A")
  expect_words_clear(tab, level_terrain(terrain.middles))
}

test "where there's room, a caption takes the place of neither the title nor the hint" {
  set_time_limit(120s)
  (width, height) = each((1280, 720), (390, 844))
  tab = open_page(width, height)
  for label in ["Set", "Chalk 640"] { click(tab, label) }
  expect tab.count(css("h1, hgroup p, .caption")) == 3
}

fn press_keys(tab: BrowserTab, keys: Str) {
  for key in keys.words() {
    tab.press(key)
    wait(50ms)
  }
}

fn expect_class_score(tab: BrowserTab) {
  expect prompt(tab) == "You read 3 of 3 right. The stones fell in the order B, C, A."
  expect tab.address() == "/#{first_code}"
}

test "a second Enter on the last Go on keeps the score, and Tab and Enter begin a random round" {
  set_time_limit(240s)
  tab = open_page(address: "/#{first_code}")
  answer_pairs(tab, "B B")
  click(tab, "Crater B")
  expect tab.is_focused("Go on")
  press_keys(tab, "enter enter")
  expect_class_score(tab)

  press_keys(tab, "tab enter")
  wait_for_question(tab)
  expect tab.texts(css(".progress")) == ["Round 1"] and tab.address() == "/"
}

test "arrowing onto Challenge and pressing Enter keeps the score, and the next arrow opens Set" {
  set_time_limit(240s)
  tab = open_page(address: "/#{first_code}")
  answer_pairs(tab, "B B")
  for label in ["Crater B", "Go on", "Throw"] { click(tab, label) }
  press_keys(tab, "right right enter")
  expect_class_score(tab)
  press_keys(tab, "right")
  expect open_mode(tab) == "Set"
}

// Goes all the way round the tabs from Challenge, in each direction, with an Enter on each.
fn expect_arrows_keep_focus(tab: BrowserTab) {
  click(tab, "Challenge")
  before = tab.texts(css(".prompt")) + [marks(tab), tab.address()]
  for (key, labels) in [
    ("right", "Set Throw Paint Challenge"),
    ("left", "Paint Throw Set Challenge"),
  ] {
    for label in labels.words() {
      press_keys(tab, "{key} enter")
      expect open_mode(tab) == label and tab.is_focused(label)
    }
  }

  expect tab.texts(css(".prompt")) + [marks(tab), tab.address()] == before
}

test "at every step of a round, only an answer moves the focus to a button, and that's Go on" {
  set_time_limit(360s)
  code = each(first_code, unsettled_code)
  tab = open_page(address: "/#{code}")
  tab.set_frame_rate(20)
  tab.focus("Challenge")
  wait_for_question(tab)
  expect tab.is_focused("Challenge")
  while not tab.is_visible("Next round") {
    expect_arrows_keep_focus(tab)
    choose_by_keys(tab, choices(tab)[0])
    expect tab.is_focused("Go on")
    expect_arrows_keep_focus(tab)
    choose_by_keys(tab, "Go on")
    expect tab.count(css("button:focus")) == 0
  }

  press_keys(tab, "tab")
  expect tab.is_focused("Next round")
  expect_arrows_keep_focus(tab)
}
