// The Paint tab, and the layers that the browser keeps.
import random
import test_tabs { BrowserTab, css, wait }
import ./browsing {
  click, coral_and_cobalt, hover, hue_at, look, open_page, pinch, pixel_of, play_round, reload,
  tally_of, touch, wait_for_pattern,
}

with test_tabs

// It covers all of Rainbow's cobalt.
fn paint_coral_band(tab: BrowserTab) {
  hover(tab, 300.0, 150.0 - 19.5)
  tab.pointer_down()
  hover(tab, 300.0, 150.0 - 39.5)
  tab.pointer_up()
  wait(50ms)
}

// It asks a second tab, so that the first can go on.
fn kept_tally() -> List<Text> {
  other = open_page()
  counts = tally_of(other)
  other.close()
  counts
}

test "the brush shows its color at the pointer's depth, beside the ruler's number for it" {
  set_time_limit(120s)
  tab = open_page()
  click(tab, "Paint")
  click(tab, "Paint with jade")
  hover(tab, 300.0, 99.7)
  look(tab, () => expect (hue_at(tab, -6.0, 97.0), hue_at(tab, -6.0, 85.0)) == (:green, :dark))

  number = tab.bounding_box(css(".ruler", text: "50"))
  expect (number.y + number.height / 2.0 - pixel_of(tab, 0.0, 100.0).1).abs() < 1.0
}

test "painted layers are drawn, and are still there to throw at" {
  set_time_limit(120s)
  tab = open_page()
  click(tab, "Paint")
  click(tab, "Pinstripes")
  click(tab, "Paint with saffron")
  touch(tab, 100.0, 60.5)
  click(tab, "Throw")
  look(tab, () => {
    expect [147.5, 142.5, 137.5, 60.5].map(y => hue_at(tab, 400.0, y))
      == [:blue, :white, :red, :yellow]
  })

  expect tab.is_visible("Saffron 1,920") and tab.is_visible("Boulder")
}

test "a level stroke in a new color paints one thin layer, on a laptop's screen" {
  set_time_limit(120s)
  tab = open_page(1280, 720)
  click(tab, "Paint")
  click(tab, "Paint with clay")
  tab.point_at(css("canvas"), 200.0, 500.0)
  tab.pointer_down()
  wait(100ms)
  tab.point_at(css("canvas"), 300.0, 500.0)
  tab.pointer_up()
  wait(50ms)
  expect tally_of(tab).filter(it => it.starts_with("Clay")) == ["Clay 1,920"]
}

test "a stroke that's let go below the canvas is kept" {
  set_time_limit(120s)
  tab = open_page()
  click(tab, "Paint")
  click(tab, "Paint with clay")
  hover(tab, 300.0, 8.5)
  tab.pointer_down()
  hover(tab, 300.0, -50.0)
  tab.pointer_up()
  wait(50ms)
  expect tab.is_visible("Clay 6,400")
}

test "Paint's Undo takes back a pattern, and then the stroke that it replaced" {
  set_time_limit(120s)
  tab = open_page()
  click(tab, "Paint")
  paint_coral_band(tab)
  expect coral_and_cobalt(tab) == ["Coral 19,840"]
  expect not tab.is_visible("This browser won't keep your layers after a reload.")
  click(tab, "Canyon")
  expect coral_and_cobalt(tab) == ["Coral 23,040"]

  click(tab, "Undo")
  expect coral_and_cobalt(tab) == ["Coral 19,840"]
  look(tab, () => expect hue_at(tab, 320.0, 118.0) == :red)
  click(tab, "Undo")
  expect coral_and_cobalt(tab) == ["Coral 5,120", "Cobalt 7,680"] and tab.is_disabled("Undo")
}

test "a painting outlasts a challenge and a reload, unless what's kept is damaged" {
  set_time_limit(240s)
  tab = open_page()
  click(tab, "Paint")
  paint_coral_band(tab)
  click(tab, "Challenge")
  play_round(tab)
  reload(tab)
  expect coral_and_cobalt(tab) == ["Coral 19,840"]
  expect tab.is_disabled("Smooth") and tab.is_disabled("Undo")
  look(
    tab,
    () => expect [153.0, 148.0, 118.0].map(y => hue_at(tab, 320.0, y)) == [:dark, :white, :red],
  )

  for rubbish in ["rubbish", "", `{}`, `{"colors":["coral"]}`, `{"colors":["mauve"]}`] {
    for key in tab.stored_keys(:local) { tab.store(:local, key, rubbish) }
    reload(tab)
    expect coral_and_cobalt(tab) == ["Coral 5,120", "Cobalt 7,680"]
  }
}

test "whatever is done under Paint, a new page opens on the layers that it left" {
  set_time_limit(360s)
  var chance = random.new(each(0..2))
  var deeds = ["stroke", "stroke", "pinch", "Undo", "Undo", "Canyon", "Moon", "held", "Challenge"]
  chance.shuffle(edit deeds)
  tab = open_page()
  click(tab, "Paint")
  for deed in deeds {
    y = chance.float() * 150.0
    match deed {
      "stroke" => touch(tab, 300.0, y)
      "pinch" => pinch(tab, y)
      "held" => {
        // The mouse's stroke is still held as the keyboard changes the tab.
        hover(tab, 300.0, y)
        tab.pointer_down()
        tab.press_in("Throw", "enter")
        tab.pointer_up()
        wait(50ms)
      }
      else => if not tab.is_disabled(deed) { click(tab, deed) }
    }

    click(tab, "Paint")
    expect kept_tally() == tally_of(tab)
  }
}

test "the demo's pattern isn't kept" {
  set_time_limit(480s)
  tab = open_page()
  for label in ["Paint", "Moon", "Throw", "Demo"] { click(tab, label) }
  wait_for_pattern(tab, "Coral 5,120")
  reload(tab)
  expect coral_and_cobalt(tab) == ["Coral 11,520", "Cobalt 3,840"]
}

test "if the browser won't keep anything, painting and its Undo still work" {
  set_time_limit(120s)
  tab = open_page()
  tab.set_storage_full(true)
  click(tab, "Paint")
  paint_coral_band(tab)
  expect tab.is_visible("This browser won't keep your layers after a reload.")
  for label in ["Canyon", "Undo", "Throw"] { click(tab, label) }
  touch(tab, 320.0, 160.0)
  wait(1200ms)
  expect coral_and_cobalt(tab) == ["Coral 19,840"] and not tab.is_disabled("Smooth")
  reload(tab)
  expect coral_and_cobalt(tab) == ["Coral 5,120", "Cobalt 7,680"]
}
