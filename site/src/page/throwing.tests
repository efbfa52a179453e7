// The Throw tab: its taps, its speed, Smooth and Undo.
import test_tabs { BrowserTab, css, wait }
import ../codes { first_code }
import ../places { point }
import ./browsing {
  caption, click, coral_and_cobalt, hue_at, look, open_page, place, press_and_slip, touch, try_it,
  wait_for_pattern, wait_for_question,
}

with test_tabs

fn speed(tab: BrowserTab) -> List<Text> { tab.texts(css("[aria-label=Speed] [aria-pressed=true]")) }

test "on a phone, a finger that slips still drops its stone where it came down" {
  set_time_limit(240s)
  var counts = List<Text>()
  for slip in [0.0, 4.0, 9.0] {
    tab = open_page(390, 844)
    tab.set_frame_rate(20)
    press_and_slip(tab, point(320.0, 280.0), slip)
    wait(5s)
    click(tab, "Coral 5,120")
    counts += tab.texts(css(".caption p"))
    tab.close()
  }

  expect counts == [counts[0], counts[0], counts[0]] and not counts[0].starts_with("0 ")
}

test "smoothing fills a crater with its own layers again" {
  set_time_limit(360s)
  tab = open_page()
  expect tab.is_disabled("Smooth") and tab.is_disabled("Replay")
  touch(tab, 320.0, 200.0)
  wait(1s)
  tab.click("Smooth")
  look(tab, () => expect hue_at(tab, 320.0, 143.0) == :dark)
  wait(1200ms)
  look(tab, () => expect hue_at(tab, 320.0, 143.0) == :red)
}

test "Undo after Smooth brings back both craters, and a grain's journey with the same words" {
  set_time_limit(240s)
  tab = open_page()
  for (weight, x) in [("Boulder", 320.0), ("Pebble", 120.0)] {
    click(tab, weight)
    touch(tab, x, 280.0)
    wait(5s)
  }

  touch(tab, 450.4, 159.4)
  words = caption(tab)
  expect words[0] == "Jade grain, from 21 mm down"
  click(tab, "Smooth")
  expect not tab.is_disabled("Undo") and tab.is_disabled("Replay")
  click(tab, "Undo")
  wait(1200ms)
  look(tab, () => expect [hue_at(tab, 320.0, 135.0), hue_at(tab, 135.0, 149.0)] == [:dark, :dark])
  touch(tab, 450.4, 159.4)
  expect caption(tab) == words and tab.is_disabled("Undo")
}

test "Undo after Demo stops it, and brings back the layers and the crater from before" {
  set_time_limit(480s)
  tab = open_page()
  click(tab, "Boulder")
  touch(tab, 150.0, 280.0)
  wait(5s)
  click(tab, "Demo")
  wait_for_pattern(tab, "Coral 23,040")
  expect not tab.is_disabled("Undo")
  click(tab, "Undo")
  wait(3s)
  expect tab.attribute("Demo", "aria-pressed") == "false" and tab.is_disabled("Undo")
  expect coral_and_cobalt(tab) == ["Coral 5,120", "Cobalt 7,680"]
  look(tab, () => expect (hue_at(tab, 150.0, 135.0), hue_at(tab, 500.0, 143.0)) == (:dark, :red))
}

test "a stone ends a pause or a replay's slow motion, but not Slow" {
  set_time_limit(240s)
  tab = open_page()
  tab.set_frame_rate(20)
  click(tab, "Pause")
  touch(tab, 320.0, 280.0)
  expect speed(tab) == ["Play"]
  wait(6s)
  expect tab.has_text(css(".total"), " 0 moving")

  click(tab, "Slow")
  touch(tab, 100.0, 280.0)
  expect speed(tab) == ["Slow"]
  click(tab, "Replay")
  expect speed(tab) == ["Slow"]
  touch(tab, 550.0, 280.0)
  expect speed(tab) == ["Play"]
}

test "a paused curtain still hangs there after a challenge, a try and a link, and Slow lasts too" {
  set_time_limit(480s)
  pace = each("Pause", "Slow")
  tab = open_page()
  click(tab, "Boulder")
  touch(tab, 320.0, 280.0)
  wait(950ms)
  click(tab, pace)
  hanging: List<Text> = ["70,742 at rest + 25,258 moving = 96,000 grains"]
  expect tab.texts(css(".total")) == hanging
  tab.set_frame_rate(20)
  for errand in ["Challenge", "Set", first_code, "damaged"] {
    if errand is "Challenge" | "Set" { click(tab, errand) } else { tab.visit("/#{errand}") }
    if errand == "Set" {
      place(tab, "Medium", [320, 500, 140])
      expect try_it(tab).has("B is the oldest.")
    } else if errand != "damaged" {
      wait_for_question(tab)
    }

    click(tab, "Throw")
    wait(3s)
    expect speed(tab) == [pace]
    if pace == "Pause" { expect tab.texts(css(".total")) == hanging }
  }
}
