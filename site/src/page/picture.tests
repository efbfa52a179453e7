// What's drawn in the tank as a stone falls and strikes.
import test_tabs { css, wait }
import ./browsing { Hue, click, color_at, hover, hue_at, hues_up, look, open_page, touch }

with test_tabs

test "the bed is drawn in its layers" {
  set_time_limit(120s)
  tab = open_page()
  look(tab, () => {
    hues = [170.0, 148.0, 143.0, 136.0, 128.0, 118.0, 106.0].map(y => hue_at(tab, 320.0, y))
    expect hues == [:dark, :white, :red, :yellow, :green, :blue, :purple]
  })
}

test "a falling stone is drawn on its way down" {
  set_time_limit(120s)
  tab = open_page()
  click(tab, "Slow")
  touch(tab, 500.0, 280.0)
  wait(700ms)
  look(tab, () => {
    expect hues_up(tab, 499.0, 210, 245).count(hue => hue is :gray | :white) >= 10
    expect hues_up(tab, 499.0, 270, 290).all(hue => hue == :dark)
  })
}

test "a held stone is drawn with the width of its crater, and the tally counts what it moves" {
  set_time_limit(120s)
  tab = open_page()
  expect tab.texts(css(".total")) == ["96,000 at rest + 0 moving = 96,000 grains"]
  tab.click("Pebble")
  hover(tab, 200.0, 250.0)
  tab.pointer_down()
  look(tab, () => {
    expect hue_at(tab, 199.0, 251.0) is :gray | :white
    expect hue_at(tab, 199.0, 257.0) == :dark
    expect hues_up(tab, 240.0, 153, 170).has(:white)
    expect hues_up(tab, 252.0, 153, 170).all(hue => hue == :dark)
  })

  tab.pointer_up()
  wait(600ms)
  words = tab.texts(css(".total"))[0].replace(",", "")
  [resting, moving, total] =
    words.words().list().filter_map(word => word.to_int()) else panic("no sum")
  expect moving > 3000 and resting + moving == 96_000 and total == 96_000
}

test "a dropped stone falls, throws a curtain, and leaves a bowl with reversed layers beside it" {
  set_time_limit(480s)
  tab = open_page()
  tab.click("Boulder")
  touch(tab, 320.0, 280.0)
  wait(1200ms)
  look(tab, () => {
    // Each side's curtain has its deeper, yellow sand on the inside.
    for side in [-1.0, 1.0] {
      outward = List.filled_by(25, step => hue_at(tab, 320.0 + side * F64(76 + step * 2), 185.0))
      expect outward[0] == :dark
      expect outward.find(:yellow) is some(yellow) and outward[yellow..].has(:red)
    }
  })

  wait(4s)
  look(tab, () => {
    expect hue_at(tab, 320.0, 135.0) == :dark
    expect hue_at(tab, 318.0, 114.0) is :gray | :white
    blanket = hues_up(tab, 455.0, 150, 168)
    heights = [Hue.white, :red, :yellow, :green].filter_map(hue => blanket.find(hue))
    expect heights.size == 4 and heights == heights.sorted()
  })
}

test "a strike sends a ring of light through the sand, and its curtain trails dust" {
  set_time_limit(240s)
  tab = open_page()
  click(tab, "Boulder")
  var unlit = 0, clear = 0
  look(tab, () => (unlit, clear) = (color_at(tab, 320.0, 69.0).b, color_at(tab, 395.0, 190.0).r))

  // The ring takes seven ticks to run 65 mm down from the source.
  touch(tab, 320.0, 160.0)
  wait(50ms)
  look(tab, () => expect color_at(tab, 320.0, 69.0).b > unlit + 15)

  tab.set_frame_rate(20)
  look(tab, () => {
    wait(1s)
    expect color_at(tab, 395.0, 190.0).r > clear + 15
  })
}

test "zooming in thickens the layers, and a pinch throws no stone" {
  set_time_limit(120s)
  tab = open_page()
  click(tab, "Zoom in")
  wait(2s)
  look(tab, () => expect 17 <= hues_up(tab, 320.0, 100, 170).count(hue => hue == :green) <= 19)

  for (finger, x) in [(1, 300.0), (2, 400.0)] {
    tab.finger_down(css("canvas"), x, 60.0, finger: finger)
  }

  for finger in [1, 2] { tab.finger_up(finger: finger) }
  wait(50ms)
  expect tab.is_disabled("Undo")
}
