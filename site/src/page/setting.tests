// The Set tab: a plan, its try and its answer key.
import test_tabs { css, wait }
import ../codes { first_code }
import ../link { Link }
import ./browsing {
  click, first_tally, hue_at, letter_places, look, open_page, pinch, pixel_of, place, reload,
  tally_of, touch, try_it,
}

with test_tabs

test "Set shows each crater's pocket and turn, which outlast a change of tab but not a reload" {
  set_time_limit(120s)
  tab = open_page()
  click(tab, "Set")
  height = tab.bounding_box(css("canvas")).height
  place(tab, "Medium", [320, 500, 140])
  expect tab.bounding_box(css("canvas")).height == height
  for label in ["Throw", "Set"] { click(tab, label) }
  expect tab.texts(css(".letter")) == ["A 3rd", "B 1st", "C 2nd"] and tally_of(tab) == first_tally
  wait(1200ms)
  look(tab, () => {
    expect [140.0, 320.0, 500.0].map(x => hue_at(tab, x, 140.0)) == [:red, :yellow, :green]
  })

  reload(tab)
  click(tab, "Set")
  expect tab.count(css(".letter")) == 0 and tab.is_disabled("Undo")
}

test "Set says why it refuses a change" {
  set_time_limit(120s)
  tab = open_page()
  click(tab, "Set")
  place(tab, "Medium", [320, 200])
  expect tab.texts(css(".refusal")) == ["Two rims would touch or cross."]
  place(tab, "Medium", [190])
  expect tab.count(css(".refusal")) == 0 and tab.is_disabled("Try it")
  place(tab, "Large", [570])
  expect tab.texts(css(".refusal")) == ["A rim would pass the wall."]
  place(tab, "Large", [563])
  for label in ["Choose crater A", "Move right"] { click(tab, label) }
  expect tab.texts(css(".refusal")) == ["Two rims would touch or cross."]
  expect letter_places(tab) == [190.0, 320.0, 560.0]
  click(tab, "Undo")
  expect letter_places(tab) == [190.0, 320.0]
}

test "where a change has two faults, Set gives the first of six craters, a wall and a rim" {
  set_time_limit(120s)
  tab = open_page()
  click(tab, "Set")
  place(tab, "Small", [500])
  place(tab, "Large", [600])
  expect tab.texts(css(".refusal")) == ["A rim would pass the wall."]
  place(tab, "Small", [100, 200, 300, 400, 620])
  expect tab.texts(css(".refusal")) == ["There can't be six craters."]
}

test "a finger places a crater and drags it, and a pinch does neither" {
  set_time_limit(120s)
  tab = open_page()
  click(tab, "Set")
  for (from, to) in [(200.0, 200.0), (230.0, 281.0)] {
    tab.finger_down(css("canvas"), pixel_of(tab, from, 0.0).0, 200.0)
    tab.finger_move(css("canvas"), pixel_of(tab, to, 0.0).0, 200.0)
    tab.finger_up()
    wait(50ms)
  }

  pinch(tab, 60.0)
  expect letter_places(tab) == [250.0]
}

test "a try gives the answer key and a link, and a change gives others until it's undone" {
  set_time_limit(360s)
  tab = open_page()
  click(tab, "Set")
  place(tab, "Medium", [320, 500, 140])
  first = try_it(tab)
  expect first == [
    "B is older than A.",
    "B is older than C.",
    "B is the oldest.",
    "The whole order isn't settled.",
  ]
  expect tab.texts(css(".letter")) == ["A 3rd", "B 1st", "C 2nd"] and tally_of(tab) == first_tally
  link = tab.value("Link")
  click(tab, "Copy link")
  expect tab.copied() == link
    and link.ends_with("/#{first_code}")
    and tab.has_text(css(".share"), "Copied.")
  look(tab, () => expect [140.0, 320.0, 500.0].all(x => hue_at(tab, x, 148.0) == :dark))
  touch(tab, 140.0, 60.0)
  expect tab.is_visible(css(".caption"))

  for label in ["Edit", "Choose crater A", "Earlier", "Earlier"] { click(tab, label) }
  expect tab.count(css(".answers, .share")) == 0
  expect try_it(tab) == [
    "A is older than B.",
    "B is older than C.",
    "A is the oldest.",
    "The whole order is settled.",
  ]
  expect tab.value("Link") != link

  for label in ["Edit", "Undo", "Undo"] { click(tab, label) }
  expect try_it(tab) == first and tab.value("Link") == link
}

test "the answer key says why two neighbors aren't asked about" {
  set_time_limit(240s)
  tab = open_page()
  click(tab, "Set")
  place(tab, "Medium", [140, 320])
  place(tab, "Large", [500])
  expect try_it(tab) == [
    "A is older than B.",
    "B and C aren't asked about: their blankets lie the wrong way up somewhere.",
    "The oldest isn't asked for: the pairs don't settle it.",
    "The whole order isn't settled.",
    "Two questions are needed for a link.",
  ]
  expect tab.count(css(".share")) == 0
}
