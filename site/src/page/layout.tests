// What's in sight in windows of different sizes.
import test_tabs { BrowserTab, css, wait }
import ../codes { five_code }
import ./browsing {
  answer_pairs, choices, click, expect_ruler_in_sight, open_page, prompt, tally_of, touch,
}

with test_tabs

fn canvas_heights(tab: BrowserTab) -> List<F64> {
  var heights = List<F64>()
  for width in 340..1600 by 45 {
    tab.resize(width, 560)
    heights.push(tab.bounding_box(css("canvas")).height)
  }

  tab.resize(692, 560)
  wait(50ms)
  heights
}

test "on a phone, the tank keeps most of the screen, and no control is cut off" {
  set_time_limit(120s)
  (width, height) = each((390, 800), (800, 390))
  tab = open_page(width, height)
  expect tab.bounding_box(css("canvas")).height > F64(height) * 0.65
  expect not tab.overflows_horizontally(css(".dock"))
}

test "at any width, the tank stays put whatever the tally says" {
  set_time_limit(240s)
  tab = open_page()
  at_rest = canvas_heights(tab)
  click(tab, "Boulder")
  touch(tab, 320.0, 160.0)
  click(tab, "Pause")
  expect not tab.has_text(css(".total"), " 0 moving")
  expect canvas_heights(tab) == at_rest

  click(tab, "Paint")
  click(tab, "Paint with clay")
  with_eight_colors = canvas_heights(tab)
  touch(tab, 320.0, 60.0)
  expect tally_of(tab).size == 9 and canvas_heights(tab) == with_eight_colors
  click(tab, "Pinstripes")
  expect tally_of(tab).size == 3 and canvas_heights(tab) == with_eight_colors
}

test "the ruler is in sight, in millimeters and clear of the buttons, at every zoom" {
  set_time_limit(240s)
  (width, height) = each((1280, 720), (390, 844), (800, 390))
  tab = open_page(width, height)
  expect tab.texts(css(".ruler")) == ["0 mm", "50", "100", "150"]
  for _ in 0..4 {
    expect_ruler_in_sight(tab)
    click(tab, "Zoom in")
    wait(1s)
  }

  // Two fingers pan up into the air, by steps that are too short to pinch.
  fingers = [(1, 20.0), (2, 370.0)]
  for (finger, x) in fingers { tab.finger_down(css("canvas"), x, 5.0, finger: finger) }
  for step in 1..=6 {
    for (finger, x) in fingers {
      tab.finger_move(css("canvas"), x, F64(step * height / 10), finger: finger)
    }
  }

  wait(50ms)
  expect tab.texts(css(".ruler"))[0].starts_with("+")
  expect_ruler_in_sight(tab)
}

test "on a phone, the last question's five buttons, five letters and ruler are all in sight" {
  set_time_limit(360s)
  (width, height) = each((390, 844), (800, 390), (320, 568))
  tab = open_page(width, height, address: "/#{five_code}")
  answer_pairs(tab, "A B C D")
  wait(3s)
  expect tab.texts(css(".letter")) == ["A", "B", "C", "D", "E"]
  expect choices(tab) == tab.texts(css(".letter")).map(letter => "Crater {letter}")
  expect_ruler_in_sight(tab)
  boxes = tab.bounding_boxes(css("[role=tabpanel] > button, .letter, .ruler, .progress"))
  for box in boxes {
    expect 0.0 <= box.x <= F64(width) - box.width and 0.0 <= box.y <= F64(height) - box.height
    expect boxes.count(other => other.overlaps(box)) == 1
  }

  tab.tap("Crater A")
  wait(50ms)
  expect prompt(tab) == "Right! A is the oldest."
  click(tab, "Go on")
  expect prompt(tab) == "You read 5 of 5 right. The stones fell in the order A, B, C, D, E."
}
