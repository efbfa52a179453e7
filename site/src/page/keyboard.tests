// Using the page with only the keyboard, and where the focus goes.
import test_tabs { BrowserTab, css, wait }
import ../codes { first_code, right_to_left_code, unsettled_code }
import ../link { Link }
import ./browsing {
  answer_pairs, choices, click, letter_places, marks, open_mode, open_page, place, prompt, tally_of,
  touch, try_it, wait_for_question,
}

with test_tabs

// The crosshair starts in the middle, a quarter of the way down, and an arrow moves it 10 pixels.
fn drag_by_keys(tab: BrowserTab, down_before: Int, down: Int, right: Int) {
  tab.focus(css("canvas"))
  for _ in 0..down_before { tab.press("down") }
  tab.key_down("space")
  for _ in 0..down { tab.press("down") }
  for _ in 0..right { tab.press("right") }
  tab.key_up("space")
}

fn drag_by_mouse(tab: BrowserTab, down_before: Int, down: Int, right: Int) {
  box = tab.bounding_box(css("canvas"))
  (x, y) = (box.width / 2.0, (box.height / 4.0).floor() + F64(down_before * 10))
  tab.point_at(css("canvas"), x, y)
  tab.pointer_down()
  tab.point_at(css("canvas"), x + F64(right * 10), y + F64(down * 10))
  tab.pointer_up()
}

// Tabs to a control, and presses Enter on it.
fn choose_by_keys(tab: BrowserTab, label: Str) {
  for _ in 0..30 {
    if not tab.is_focused(label) { tab.press("tab") }
  }

  expect tab.is_focused(label)
  tab.press("enter")
  wait(50ms)
}

fn press_keys(tab: BrowserTab, keys: Str) {
  for key in keys.words() {
    tab.press(key)
    wait(50ms)
  }
}

fn expect_class_score(tab: BrowserTab) {
  expect prompt(tab) == "You read 3 of 3 right. The stones fell in the order B, C, A."
  expect tab.address() == "/#{first_code}"
}

// Goes all the way round the tabs from Challenge, in each direction, with an Enter on each.
fn expect_arrows_keep_focus(tab: BrowserTab) {
  click(tab, "Challenge")
  before = tab.texts(css(".prompt")) + [marks(tab), tab.address()]
  for (key, labels) in [
    ("right", "Set Throw Paint Challenge"),
    ("left", "Paint Throw Set Challenge"),
  ] {
    for label in labels.words() {
      press_keys(tab, "{key} enter")
      expect open_mode(tab) == label and tab.is_focused(label)
    }
  }

  expect tab.texts(css(".prompt")) + [marks(tab), tab.address()] == before
}

test "a stone can be dropped with only the keyboard" {
  set_time_limit(120s)
  tab = open_page()
  tab.focus("Zoom in")
  tab.press("shift+tab")
  tab.press("space")
  wait(600ms)
  expect not tab.is_disabled("Undo") and not tab.has_text(css(".total"), " 0 moving")
}

test "the keyboard aims, traces and paints just as the mouse does" {
  set_time_limit(360s)
  (mode, down_before) = each(("Throw", 2), ("Throw", 14), ("Paint", 14))
  var screens = List<Text>()
  for by_keys in [true, false] {
    // Tabs of one browser would share what was painted.
    tab = open_page(browser: if by_keys { "keys" } else { "mouse" })
    click(tab, mode)
    untouched = tab.screen()
    if by_keys {
      drag_by_keys(tab, down_before, 3, 4)
    } else {
      drag_by_mouse(tab, down_before, 3, 4)
    }

    wait(50ms)
    expect tab.screen() != untouched

    // The count of chalk that was thrown up tells one crater from another.
    if not tab.is_visible(css(".caption")) and mode == "Throw" {
      wait(5s)
      click(tab, "Chalk 3,840")
    }

    screens.push(tab.texts(css(".caption, .tally")).join(" "))
    tab.close()
  }

  expect screens[0] == screens[1]
}

test "the crosshair pans at the window's edge, and Escape takes back a stroke" {
  set_time_limit(180s)
  tab = open_page()
  click(tab, "Set")
  touch(tab, 320.0, 140.0)
  click(tab, "Zoom in")
  wait(2s)
  letter_before = tab.bounding_box(css(".letter")).x
  tab.focus(css("canvas"))
  for _ in 0..40 { tab.press("left") }
  wait(50ms)
  expect (tab.bounding_box(css(".letter")).x - letter_before - 60.0).abs() < 1.0

  click(tab, "Paint")
  tab.focus(css("canvas"))
  counts = tally_of(tab)
  tab.key_down("enter")
  for _ in 0..20 { tab.press("down") }
  wait(50ms)
  expect tally_of(tab) != counts
  tab.press("escape")
  tab.key_up("enter")
  wait(50ms)
  expect tally_of(tab) == counts
}

test "a plan can be made and changed with only the keyboard" {
  set_time_limit(120s)
  tab = open_page()
  tab.press_in("Throw", "end")
  wait(50ms)
  tab.press_in("Small", "enter")
  drag_by_keys(tab, 0, 0, 0)
  drag_by_keys(tab, 0, 0, 20)
  for _ in 0..30 { tab.press("left") }
  tab.press("space")
  wait(50ms)
  expect letter_places(tab) == [220.0, 520.0] and tab.texts(css(".letter")) == ["A 2nd", "B 1st"]

  for label in ["Move left", "Choose crater B", "Later"] {
    tab.press_in(label, "enter")
    wait(50ms)
  }

  expect letter_places(tab) == [210.0, 520.0] and tab.texts(css(".letter")) == ["A 1st", "B 2nd"]
  expect tab.is_disabled("Later") and not tab.is_disabled("Earlier")
  tab.press_in("Remove", "enter")
  wait(50ms)
  expect letter_places(tab) == [210.0] and tab.is_disabled("Remove")
}

test "a plan's key names the oldest, its link is as it was, and the keyboard alone can answer it" {
  set_time_limit(360s)
  teacher = open_page()
  click(teacher, "Set")
  place(teacher, "Medium", [500, 320, 140])
  expect try_it(teacher) == [
    "B is older than A.",
    "C is older than B.",
    "C is the oldest.",
    "The whole order is settled.",
  ]
  expect teacher.value("Link").ends_with("/#{right_to_left_code}")
  teacher.close()

  tab = open_page(browser: "pupil", address: "/#{right_to_left_code}")
  wait_for_question(tab)
  for letter in ["B", "C", "C"] {
    for label in ["Crater {letter}", "Go on"] { choose_by_keys(tab, label) }
  }

  expect prompt(tab) == "You read 3 of 3 right. The stones fell in the order C, B, A."
}

test "the arrow keys pass through Paint on the way to the challenge, and the craters outlast that" {
  set_time_limit(120s)
  tab = open_page()
  touch(tab, 320.0, 160.0)
  tab.focus("Throw")
  for label in ["Paint", "Challenge", "Set", "Throw"] {
    tab.press("right")
    wait(50ms)
    expect tab.texts(css("[aria-selected=true]")) == [label]
  }

  expect not tab.is_disabled("Smooth") and not tab.is_disabled("Replay")
}

test "arrowing onto Challenge and pressing Enter keeps the score, and the next arrow opens Set" {
  set_time_limit(240s)
  tab = open_page(address: "/#{first_code}")
  answer_pairs(tab, "B B")
  for label in ["Crater B", "Go on", "Throw"] { click(tab, label) }
  press_keys(tab, "right right enter")
  expect_class_score(tab)
  press_keys(tab, "right")
  expect open_mode(tab) == "Set"
}

test "a second Enter on the last Go on keeps the score, and Tab and Enter begin a random round" {
  set_time_limit(240s)
  tab = open_page(address: "/#{first_code}")
  answer_pairs(tab, "B B")
  click(tab, "Crater B")
  expect tab.is_focused("Go on")
  press_keys(tab, "enter enter")
  expect_class_score(tab)

  press_keys(tab, "tab enter")
  wait_for_question(tab)
  expect tab.texts(css(".progress")) == ["Round 1"] and tab.address() == "/"
}

test "at every step of a round, only an answer moves the focus to a button, and that's Go on" {
  set_time_limit(360s)
  code = each(first_code, unsettled_code)
  tab = open_page(address: "/#{code}")
  tab.set_frame_rate(20)
  tab.focus("Challenge")
  wait_for_question(tab)
  expect tab.is_focused("Challenge")
  while not tab.is_visible("Next round") {
    expect_arrows_keep_focus(tab)
    choose_by_keys(tab, choices(tab)[0])
    expect tab.is_focused("Go on")
    expect_arrows_keep_focus(tab)
    choose_by_keys(tab, "Go on")
    expect tab.count(css("button:focus")) == 0
  }

  press_keys(tab, "tab")
  expect tab.is_focused("Next round")
  expect_arrows_keep_focus(tab)
}
