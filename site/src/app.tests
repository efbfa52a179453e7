// The page as a whole. The tests of each of its subjects are in page/.
import test_tabs { BrowserTab, becomes_true, css, open_tab, wait }
import ./page/browsing {
  click, hover, hue_at, is_pressed, look, open_mode, open_page, play_round, tally_of, touch,
}

with test_tabs

fn let_go_without_gpu(tab: BrowserTab) {
  tab.pointer_down()
  wait(50ms)
  tab.lose_gpu(1s)
  wait(100ms)
  tab.pointer_up()
  wait(3s)
}

test "left alone, the page digs a crater by itself" {
  set_time_limit(120s)
  tab = open_page(has_demo: true)
  wait(3s)
  look(tab, () => expect (hue_at(tab, 320.0, 143.0), hue_at(tab, 60.0, 143.0)) == (:dark, :red))
}

test "an address that ends in a bare # isn't a link, and its demo waits out a pause" {
  set_time_limit(120s)
  tab = open_page(address: "/#")
  expect open_mode(tab) == "Throw" and is_pressed(tab, "Demo") and tab.count(css(".refusal")) == 0
  click(tab, "Pause")
  wait(5s)
  expect is_pressed(tab, "Demo") and tab.is_disabled("Smooth") and tab.is_disabled("Replay")
  click(tab, "Play")
  expect becomes_true(3s, () => not tab.has_text(css(".total"), " 0 moving"))
  click(tab, "Zoom in")
  expect not is_pressed(tab, "Demo")
}

test "each tab has its own hint, and a challenge's changes at its first question" {
  set_time_limit(120s)
  tab = open_page()
  for (mode, hint) in [
    ("Throw", "Tap the air to drop a stone, or drag to throw one. Touch any grain to trace it."),
    ("Paint", "Choose a color, and drag up or down in the bed to paint its layers."),
    (
      "Set",
      "Tap to place three to five craters, oldest first. Tap one to choose it, or drag to move it.",
    ),
    ("Challenge", "No peeking."),
  ] {
    click(tab, mode)
    expect tab.texts(css(".hint")) == [hint]
  }

  touching = "Each crater threw out a color of its own. Touch any grain to see where it came from."
  play_round(tab, () => expect tab.texts(css(".hint")) == [touching])
  expect tab.texts(css(".hint")) == [touching]
}

test "a browser with no GPU is told so" {
  tab = open_tab("/")
  expect tab.is_visible("This page needs a browser with WebGPU.")
}

test "the craters are still there after the GPU is lost" {
  set_time_limit(120s)
  tab = open_page()
  touch(tab, 320.0, 280.0)
  wait(2s)
  tab.lose_gpu(1s)
  wait(3s)
  look(tab, () => expect (hue_at(tab, 320.0, 143.0), hue_at(tab, 60.0, 143.0)) == (:dark, :red))
}

test "a brush that's let go while the GPU is lost paints no more" {
  set_time_limit(120s)
  tab = open_page()
  click(tab, "Paint")
  hover(tab, 300.0, 120.0)
  let_go_without_gpu(tab)
  counts = tally_of(tab)
  hover(tab, 300.0, 20.0)
  wait(50ms)
  expect tally_of(tab) == counts
}

test "no kind of press outlasts a lost GPU" {
  set_time_limit(240s)
  (mode, y) = each(("Throw", 250.0), ("Throw", 120.0), ("Paint", 120.0))
  tab = open_page()
  click(tab, mode)
  before = tab.screen()
  hover(tab, 300.0, y)
  let_go_without_gpu(tab)
  hover(tab, 200.0, 20.0)
  wait(50ms)
  expect tab.screen() == before
  if y > 150.0 { look(tab, () => expect hue_at(tab, 299.0, y + 1.0) == :dark) }
}
