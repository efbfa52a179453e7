// The page as a whole. The tests of each of its subjects are in page/.
import test_tabs { BrowserTab, open_tab, wait }
import ./page/browsing { click, hover, hue_at, look, open_page, tally_of, touch }

with test_tabs

fn let_go_without_gpu(tab: BrowserTab) {
  tab.pointer_down()
  wait(50ms)
  tab.lose_gpu(1s)
  wait(100ms)
  tab.pointer_up()
  wait(3s)
}

test "left alone, the page digs a crater by itself" {
  set_time_limit(120s)
  tab = open_page(has_demo: true)
  wait(3s)
  look(tab, () => expect (hue_at(tab, 320.0, 143.0), hue_at(tab, 60.0, 143.0)) == (:dark, :red))
}

test "a browser with no GPU is told so" {
  tab = open_tab("/")
  expect tab.is_visible("This page needs a browser with WebGPU.")
}

test "the craters are still there after the GPU is lost" {
  set_time_limit(120s)
  tab = open_page()
  touch(tab, 320.0, 280.0)
  wait(2s)
  tab.lose_gpu(1s)
  wait(3s)
  look(tab, () => expect (hue_at(tab, 320.0, 143.0), hue_at(tab, 60.0, 143.0)) == (:dark, :red))
}

test "a brush that's let go while the GPU is lost paints no more" {
  set_time_limit(120s)
  tab = open_page()
  click(tab, "Paint")
  hover(tab, 300.0, 120.0)
  let_go_without_gpu(tab)
  counts = tally_of(tab)
  hover(tab, 300.0, 20.0)
  wait(50ms)
  expect tally_of(tab) == counts
}

test "no kind of press outlasts a lost GPU" {
  set_time_limit(240s)
  (mode, y) = each(("Throw", 250.0), ("Throw", 120.0), ("Paint", 120.0))
  tab = open_page()
  click(tab, mode)
  before = tab.screen()
  hover(tab, 300.0, y)
  let_go_without_gpu(tab)
  hover(tab, 200.0, 20.0)
  wait(50ms)
  expect tab.screen() == before
  if y > 150.0 { look(tab, () => expect hue_at(tab, 299.0, y + 1.0) == :dark) }
}
