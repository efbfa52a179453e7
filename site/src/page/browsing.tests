// What the page's tests share.
import test_tabs { BrowserTab, TestColor, becomes_true, css, open_blank_tab, wait }
import ../camera { Camera }
import ../copying { Copying }
import ../places { Point }

// Opening the page, and acting on it.

// At this width a pixel is a millimeter, and the tank's left wall is 26 pixels in.
pub fn open_page(
  width: Int = 692,
  height: Int = 560,
  has_demo: Bool = false,
  browser: Str = "tab",
  address: Str = "/",
) -> BrowserTab {
  tab = open_blank_tab(browser: browser)
  tab.add_gpu()
  tab.resize(width, height)
  tab.visit(address)
  tab.set_gpu_drawing(false)
  wait(50ms)
  if not has_demo and address == "/" { click(tab, "Demo") }
  tab
}

// The demo starts again with the page, but waits most of a second before it throws.
pub fn reload(tab: BrowserTab) {
  tab.reload()
  tab.set_gpu_drawing(false)
  wait(50ms)
}

// The page answers a click on its next frame.
pub fn click(tab: BrowserTab, label: Str) {
  tab.click(label)
  wait(50ms)
}

// The pixel of the canvas that shows a place in the tank, whose floor is 14 pixels up.
pub fn pixel_of(tab: BrowserTab, x: F64, y: F64) -> (F64, F64) {
  (x + 26.0, tab.bounding_box(css("canvas")).height - 14.0 - y)
}

pub fn hover(tab: BrowserTab, x: F64, y: F64) {
  (across, down) = pixel_of(tab, x, y)
  tab.point_at(css("canvas"), across, down)
}

pub fn touch(tab: BrowserTab, x: F64, y: F64) {
  hover(tab, x, y)
  tab.pointer_down()
  tab.pointer_up()
  wait(50ms)
}

pub fn pinch(tab: BrowserTab, y: F64) {
  for (finger, x) in [(1, 300.0), (2, 400.0)] {
    (across, down) = pixel_of(tab, x, y)
    tab.finger_down(css("canvas"), across, down, finger: finger)
    wait(50ms)
  }

  for finger in [1, 2] { tab.finger_up(finger: finger) }
  wait(50ms)
}

// Presses a place in the whole tank's view, in any window, and slips to the right before letting
// go.
pub fn press_and_slip(tab: BrowserTab, place: Point, pixels: F64 = 0.0) {
  canvas = tab.bounding_box(css("canvas"))
  var whole = Camera()
  whole.resize(canvas.width.round(), canvas.height.round())
  at = whole.to_window(place)
  tab.finger_down(css("canvas"), at.x, at.y)
  tab.finger_move(css("canvas"), at.x + pixels, at.y)
  tab.finger_up()
  wait(50ms)
}

pub data NoClipboard {}

pub NoClipboard is Copying {
  fn write(self, _text: Str) -> Copying.write { :refused }
}

// Reading the picture.

// Drawing in software is slow, so it's only turned on while `check` runs.
pub fn look(tab: BrowserTab, check: fn()) {
  tab.set_gpu_drawing(true)
  wait(35ms)
  check()
  tab.set_gpu_drawing(false)
}

pub fn color_at(tab: BrowserTab, x: F64, y: F64) -> TestColor {
  (across, down) = pixel_of(tab, x, y)
  tab.color_at(css("canvas"), across, down)
}

pub type Hue = dark | gray | white | red | yellow | green | blue | purple

// What a person would call the color at a place in the tank.
pub fn hue_at(tab: BrowserTab, x: F64, y: F64) -> Hue {
  TestColor { r, g, b, .. } = color_at(tab, x, y)
  (most, least) = (max(r, max(g, b)), min(r, min(g, b)))
  if r < 62 and g < 62 and b < 90 { return :dark }
  if (most - least) * 10 < most * 3 {
    return if most > 180 { :white } else { :gray }
  }

  if g == most { return :green }
  if g == least and b > g + 25 { return :purple }
  if b == most { return :blue }
  if g - b > r - g { :yellow } else { :red }
}

pub fn hues_up(tab: BrowserTab, x: F64, from: Int, to: Int) -> List<Hue> {
  List.filled_by(to - from, step => hue_at(tab, x, F64(from + step)))
}

// Reading the words.

pub fn open_mode(tab: BrowserTab) -> Text { tab.texts(css("[aria-selected=true]"))[0] }

pub fn is_pressed(tab: BrowserTab, label: Str) -> Bool {
  tab.attribute(label, "aria-pressed") == "true"
}

// Its title and its story, or nothing if there's none.
pub fn caption(tab: BrowserTab) -> List<Text> { tab.texts(css(".caption > *")) }

pub fn tally_of(tab: BrowserTab) -> List<Text> { tab.texts(css(".colors button")) }

pub fn coral_and_cobalt(tab: BrowserTab) -> List<Text> {
  tally_of(tab).filter(it => it.starts_with("Co"))
}

// The demo pours its next pattern after five stones, which takes under a minute.
pub fn wait_for_pattern(tab: BrowserTab, coral: Str) {
  tab.set_frame_rate(20)
  expect becomes_true(90s, () => tab.is_visible(coral))
  tab.set_frame_rate(60)
}

pub const first_tally: List<Text> = [
  "Chalk 640", "Coral 2,800", "Saffron 2,800", "Jade 2,800", "Clay 14,292", "Slate 72,668",
]

pub fn letter_places(tab: BrowserTab) -> List<F64> {
  tab.bounding_boxes(css(".letter")).map(box => (box.x + box.width / 2.0 - 26.0).round())
}

pub fn expect_ruler_in_sight(tab: BrowserTab) {
  (numbers, canvas) = (tab.bounding_boxes(css(".ruler")), tab.bounding_box(css("canvas")))
  expect numbers.size >= 3 and tab.texts(css(".ruler"))[0].ends_with(" mm")
  others = tab.bounding_boxes(css("button, hgroup, .caption"))
  for box in numbers {
    expect 0.0 <= box.x < canvas.width - box.width
    expect 0.0 <= box.y - canvas.y <= canvas.height - box.height
    expect not others.any(other => other.overlaps(box))
  }
}

// Playing a round.

pub fn prompt(tab: BrowserTab) -> Text { tab.texts(css(".prompt"))[0] }

pub fn choices(tab: BrowserTab) -> List<Text> { tab.texts(css("[role=tabpanel] > button")) }

// A + for each right answer, a - for each wrong one, and a dot for each that's still to come.
pub fn marks(tab: BrowserTab) -> Text {
  List
    .filled_by(tab.count(css(".progress i")), at => {
      if tab.count(css(".progress i:nth-of-type({at + 1}).right")) == 1 { return "+" }
      if tab.count(css(".progress i:nth-of-type({at + 1}).wrong")) == 1 { "-" } else { "." }
    })
    .join("")
}

pub fn wait_for_question(tab: BrowserTab) {
  expect becomes_true(60s, () => tab.is_visible("Which crater is older?"))
}

// Gives an answer and goes on, and returns what the page said of it.
pub fn answer(tab: BrowserTab, choice: Str) -> ignorable Text {
  click(tab, choice)
  verdict = prompt(tab)
  click(tab, "Go on")
  verdict
}

// Gives these answers to a round's pairs, and goes on from each.
pub fn answer_pairs(tab: BrowserTab, letters: Str) {
  wait_for_question(tab)
  for letter in letters.words() {
    expect prompt(tab) == "Which crater is older?"
    answer(tab, "Crater {letter}")
  }
}

pub fn check_nothing() {}

// Takes the left-hand answer to each question, after running `check`. Returns all that the round
// showed, from its first question to its end.
pub fn play_round(tab: BrowserTab, check: fn() = check_nothing) -> ignorable List<Text> {
  wait_for_question(tab)
  wait(1s)  // The letters appear as the curtain rises.
  var lines = tally_of(tab)
  while not tab.is_visible("Next round") {
    check()
    lines += choices(tab)
    lines.push(answer(tab, choices(tab)[0]))
  }

  lines + tab.texts(css(".prompt, .letter"))
}

// Setting a challenge.

pub fn place(tab: BrowserTab, span: Str, middles: [Int]) {
  click(tab, span)
  for middle in middles { touch(tab, F64(middle), 140.0) }
}

// Returns the lines of the answer key.
pub fn try_it(tab: BrowserTab) -> List<Text> {
  click(tab, "Try it")
  expect tab.is_visible("The stones are falling…")
  tab.set_frame_rate(20)
  expect becomes_true(60s, () => tab.count(css(".answers li")) > 0)
  tab.set_frame_rate(60)
  wait(50ms)
  tab.texts(css(".answers li"))
}
