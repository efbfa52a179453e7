// Copying a link, and opening one as a class challenge.
import test_tabs { becomes_true, css, wait }
import ../codes { first_code, one_pair_code }
import ../copying { Copying }
import ../link { Link }
import ./browsing {
  NoClipboard, answer, choices, click, coral_and_cobalt, expect_ruler_in_sight, first_tally, hue_at,
  letter_places, look, marks, open_mode, open_page, place, play_round, prompt, reload, tally_of,
  touch, wait_for_question,
}

with test_tabs

test "a link plays on a phone as the class challenge, and leaves Throw and Set alone" {
  set_time_limit(240s)
  earlier = open_page(browser: "pupil")
  for label in ["Paint", "Moon"] { click(earlier, label) }
  earlier.close()

  tab = open_page(390, 844, browser: "pupil", address: "/#{first_code}")
  expect open_mode(tab) == "Challenge" and tab.is_visible("Stones are falling behind the curtain…")
  wait_for_question(tab)
  expect tally_of(tab) == first_tally and tab.texts(css(".progress")) == ["Class challenge"]
  expect marks(tab) == "..."
  for offered in ["A B", "B C", "A B C"] {
    expect choices(tab) == offered.words().list().map(letter => "Crater {letter}")
    wait(2s)
    expect_ruler_in_sight(tab)
    expect answer(tab, "Crater B").starts_with("Right!")
  }

  expect tab.is_visible("You read 3 of 3 right. The stones fell in the order B, C, A.")
  click(tab, "Throw")
  wait(3s)
  expect coral_and_cobalt(tab) == ["Coral 11,520", "Cobalt 3,840"]
  expect tab.is_disabled("Smooth") and tab.attribute("Demo", "aria-pressed") == "false"
  click(tab, "Set")
  expect tab.count(css(".letter")) == 0
}

test "a class challenge keeps its marks through a throw in another tab, but not through a reload" {
  set_time_limit(240s)
  tab = open_page(address: "/#{first_code}")
  wait_for_question(tab)
  click(tab, "Crater A")
  verdict = tab.texts(css(".prompt"))
  for label in ["Throw", "Boulder"] { click(tab, label) }
  touch(tab, 320.0, 280.0)
  wait(6s)
  click(tab, "Challenge")
  expect tab.texts(css(".prompt")) == verdict and verdict[0].starts_with("Not quite.")
  expect tab.count(css(".progress .wrong")) == 1 and tally_of(tab) == first_tally

  click(tab, "Throw")
  wait(3s)
  look(tab, () => expect (hue_at(tab, 320.0, 135.0), hue_at(tab, 20.0, 143.0)) == (:dark, :red))
  click(tab, "Undo")
  expect tab.is_disabled("Smooth")

  reload(tab)
  wait_for_question(tab)
  expect choices(tab) == ["Crater A", "Crater B"] and tab.count(css(".progress .wrong")) == 0
}

test "a link that's put into a teacher's own tab opens each time, and leaves their work alone" {
  set_time_limit(240s)
  tab = open_page()
  touch(tab, 320.0, 160.0)
  click(tab, "Set")
  place(tab, "Small", [100])
  for _ in 0..2 {
    tab.visit("/#{first_code}")
    wait(50ms)
    expect open_mode(tab) == "Challenge" and tally_of(tab) == first_tally
    click(tab, "Set")
    expect letter_places(tab) == [100.0]
  }

  click(tab, "Throw")
  expect not tab.is_disabled("Undo") and not tab.is_disabled("Replay")
}

test "a link that's damaged or has too few questions is refused, and the page opens on Throw" {
  set_time_limit(240s)
  code = each("{first_code[..39]}", first_code.replace("ec", "eC"), "%e0%", one_pair_code)
  tab = open_page(address: "/#{code}")
  expect becomes_true(60s, () => tab.is_visible("This link can't be opened. Ask for a new one."))
  wait(3s)
  expect open_mode(tab) == "Throw" and tab.is_disabled("Smooth")
  expect coral_and_cobalt(tab) == ["Coral 5,120", "Cobalt 7,680"]
  click(tab, "Challenge")
  expect tab.count(css(".refusal")) == 0
}

test "a random round's link gives the same round, and another link can follow it in that tab" {
  set_time_limit(480s)
  sender = open_page()
  click(sender, "Challenge")
  for _ in 1..=2 {
    play_round(sender)
    click(sender, "Next round")
  }

  sent = play_round(sender)
  expect sender.texts(css(".progress")) == ["Round 3"] and sender.count(css(".letter")) == 5
  click(sender, "Copy link")
  code = (sender.copied() else "").cut('#').1 else panic("no code")
  sender.close()

  tab = open_page(browser: "pupil", address: "/#{code}")
  expect play_round(tab) == sent
  click(tab, "Next round")
  wait_for_question(tab)
  wait(1s)
  expect tab.texts(css(".progress")) == ["Round 1"] and tab.count(css(".letter")) == 3
  expect tab.address() == "/"

  tab.visit("/#{first_code}")
  wait(50ms)
  expect play_round(tab).has("You read 1 of 3 right. The stones fell in the order B, C, A.")
  expect tally_of(tab) == first_tally
}

test "a random round ends by asking for the oldest, and its link asks the same in another browser" {
  set_time_limit(1920s)
  sender = open_page()
  var sent = List<Text>()
  while not sent.any(line => line.ends_with("in the order A, B, C.")) {
    for label in ["Throw", "Challenge"] { click(sender, label) }
    sent = play_round(sender)
  }

  expect sent.filter(line => line.starts_with("Crater ")).join(" ").replace("Crater ", "")
    == "A B B C A B C"
  expect sent.has("Right! A is the oldest.")
    and prompt(sender).starts_with("You read 3 of 3 right.")
  click(sender, "Copy link")
  code = (sender.copied() else "").cut('#').1 else panic("no code")
  sender.close()
  expect play_round(open_page(browser: "pupil", address: "/#{code}")) == sent
}

test "if the browser won't copy a round's link, it's shown to be copied by hand"
    with Copying = NoClipboard {} {
  set_time_limit(240s)
  tab = open_page()
  click(tab, "Challenge")
  expect not tab.is_visible("Copy link")
  expect becomes_true(60s, () => tab.is_visible("Copy link"))
  expect not tab.is_visible("Link")
  click(tab, "Copy link")
  expect tab.is_visible("This browser won't copy the link. Select it, and copy it by hand.")
  expect Link.read(tab.value("Link").cut('#').1 else "")?.lineup.craters.size == 3
}
