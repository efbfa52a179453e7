// The Challenge tab: its curtain, its pairs and its last question.
import test_tabs { BrowserTab, css, wait }
import ../codes { first_code, unsettled_code }
import ./browsing {
  caption, Hue, answer_pairs, choices, click, color_at, hue_at, hues_up, letter_places, look, marks,
  open_page, pixel_of, play_round, prompt, touch,
}

with test_tabs

// The colors of the debris between two craters, from the bottom up.
fn debris_at(tab: BrowserTab, x: F64) -> List<Hue> {
  hues_up(tab, x, 154, 175).filter(hue => hue is not :dark | :gray | :white)
}

test "a curtain hides the challenge's impacts, and rises on their craters" {
  set_time_limit(180s)
  tab = open_page()
  click(tab, "Challenge")
  wait(1s)
  look(tab, () => {
    for y in [20.0, 140.0, 200.0] {
      cloth = color_at(tab, 320.0, y)
      expect cloth.r > 40 and cloth.r > cloth.g * 3
    }
  })

  wait(4s)
  click(tab, "Show all")
  wait(2s)
  look(
    tab,
    () => expect [120.0, 320.0, 520.0].all(
      x => hue_at(tab, x, 145.0) == :dark and hue_at(tab, x, 111.0) is not :dark | :gray
    ),
  )
}

test "a pupil who reads the picture is marked right, and one who reads it upside down is wrong" {
  set_time_limit(240s)
  tab = open_page()
  click(tab, "Challenge")
  expect tab.texts(css(".prompt")) == ["Stones are falling behind the curtain…"]
  expect tab.count(css(".letter")) == 0
  wait(5s)
  expect tab.texts(css(".letter")) == ["A", "B", "C"]
  click(tab, "Show all")
  wait(2s)

  for (letter, x) in [("A", 120.0), ("C", 520.0)] {
    pinned = tab.bounding_box(css(".letter", text: letter))
    expect (pinned.x + pinned.width / 2.0 - pixel_of(tab, x, 0.0).0).abs() < 4.0
  }

  var is_left_older = List<Bool>()
  look(tab, () => {
    // The overlap isn't framed until it has been read.
    expect not hues_up(tab, 220.0, 171, 178).has(:white)
    for left in [120.0, 320.0] {
      is_left_older.push(debris_at(tab, left + 100.0)[1] == hue_at(tab, left, 111.0))
    }
  })

  expect tab.texts(css(".prompt")) == ["Which crater is older?"]
  expect choices(tab) == ["Crater A", "Crater B"]
  click(tab, if is_left_older[0] { "Crater A" } else { "Crater B" })
  expect tab.texts(css(".prompt")) == ["Right! Orchid lies on saffron in the frame, so B is older."]
  click(tab, "Show all")
  wait(1s)
  look(tab, () => expect hues_up(tab, 220.0, 171, 178).has(:white))

  click(tab, "Go on")
  click(tab, if is_left_older[1] { "Crater C" } else { "Crater B" })
  expect tab.has_text(css(".prompt"), "Not quite.")
  for label in ["Go on", "Crater B", "Go on"] { click(tab, label) }
  expect tab.texts(css(".prompt"))
    == ["You read 2 of 3 right. The stones fell in the order B, C, A."]
  expect tab.texts(css(".letter")) == ["A 3rd", "B 1st", "C 2nd"]
}

test "in rounds 1 to 3, each letter that a question offers is in the window" {
  set_time_limit(480s)
  (width, height) = each((1280, 720), (390, 844))
  tab = open_page(width, height)
  click(tab, "Challenge")
  for _ in 1..=3 {
    play_round(tab, () => {
      wait(3s)
      canvas = tab.bounding_box(css("canvas"))
      for choice in choices(tab) {
        pin = tab.bounding_box(css(".letter", text: choice.replace("Crater ", "")))
        expect 0.0 < pin.x < canvas.width - pin.width
        expect 0.0 < pin.y - canvas.y < canvas.height - pin.height
      }
    })

    click(tab, "Next round")
  }
}

test "the last question has a button for each crater, a mark of its own and a place in the score" {
  set_time_limit(240s)
  (pairs, last, verdict, earned, score) =
    each(("B B", "B", "Right!", "+++", 3), ("A B", "C", "Not quite.", "-+-", 1))
  tab = open_page(address: "/#{first_code}")
  answer_pairs(tab, pairs)
  wait(3s)
  expect prompt(tab) == "Which crater is the oldest of all?" and marks(tab) == "{earned[..2]}."
  expect choices(tab) == ["Crater A", "Crater B", "Crater C"]
  expect letter_places(tab) == [140.0, 320.0, 500.0]
    and tab.texts(css(".letter")) == ["A", "B", "C"]
  expect tab.count(css(".letter.aside")) == 0
  for at, color in ["238, 90, 64", "251, 184, 41", "34, 179, 154"] {
    swatch = css("[role=tabpanel] > button:nth-of-type({at + 1}) .swatch")
    expect tab.attribute(swatch, "style") == "background-color: rgb({color});"
  }

  click(tab, "Crater {last}")
  expect prompt(tab) == "{verdict} B is the oldest." and marks(tab) == earned
  expect choices(tab) == ["Go on"] and tab.texts(css(".letter")) == ["A", "B", "C"]
  click(tab, "Go on")
  expect prompt(tab) == "You read {score} of 3 right. The stones fell in the order B, C, A."
  expect tab.texts(css(".letter")) == ["A 3rd", "B 1st", "C 2nd"]
}

test "a grain can be traced at the last question, which outlasts a change of tab with its mark" {
  set_time_limit(240s)
  tab = open_page(address: "/#{first_code}")
  answer_pairs(tab, "B B")
  wait(3s)
  touch(tab, 230.0, 156.0)
  story = caption(tab)
  expect story[1].starts_with("Thrown")

  for label in ["Throw", "Boulder"] { click(tab, label) }
  touch(tab, 320.0, 280.0)
  wait(3s)
  click(tab, "Challenge")
  expect prompt(tab) == "Which crater is the oldest of all?" and marks(tab) == "++."
  wait(1s)
  touch(tab, 230.0, 156.0)
  expect caption(tab) == story and tab.has_text(css(".total"), " 0 moving")

  for label in ["Crater A", "Paint", "Challenge"] { click(tab, label) }
  expect prompt(tab) == "Not quite. B is the oldest." and marks(tab) == "++-"
}

test "a round whose pairs don't settle the oldest ends without asking for it" {
  set_time_limit(240s)
  tab = open_page(address: "/#{unsettled_code}")
  answer_pairs(tab, "A C")
  expect prompt(tab) == "You read 2 of 2 right. The stones fell in the order A, C, B."
  expect marks(tab) == "++"
}
