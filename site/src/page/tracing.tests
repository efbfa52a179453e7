// Tracing a grain, and following a color from the tally.
import test_tabs { BrowserTab, css, wait }
import ../codes { first_code }
import ../helpers { tank_after }
import ../journey { Journey }
import ../stone { Stone }
import ./browsing {
  caption, click, color_at, hue_at, look, open_page, pinch, tally_of, touch, wait_for_question,
}

with test_tabs

fn chosen_colors(tab: BrowserTab) -> List<Text> { tab.texts(css(".colors [aria-pressed=true]")) }

test "touching a grain draws its journey from its original depth, and tells of it" {
  set_time_limit(120s)
  tab = open_page()
  tab.click("Boulder")
  touch(tab, 320.0, 280.0)
  wait(5s)
  touch(tab, 450.4, 159.4)
  wait(1s)
  expect caption(tab)
    == ["Jade grain, from 21 mm down", "Thrown once, it's now 89 mm right and 31 mm higher."]

  tank = tank_after([Stone(:boulder, 320.0, 280.0)])
  journey = Journey.of(tank.bed.columns[450][159], tank)
  peak = journey.path.max_by(place => place.y) else panic("no path")
  look(tab, () => {
    expect hue_at(tab, peak.x, peak.y) == :white and hue_at(tab, peak.x, peak.y + 6.0) == :dark
    expect hue_at(tab, journey.start().x, journey.start().y - 6.0) == :white
    dashes = List.filled_by(12, step => color_at(tab, F64(20 + step), journey.start().y).r)
    expect dashes.count(red => red > 150) >= 4
    expect hue_at(tab, 450.5, 156.0) == :green and hue_at(tab, 450.5, 165.5) == :white
  })
}

test "a pinch keeps the journey that's on show, and paints nothing" {
  set_time_limit(120s)
  tab = open_page()
  touch(tab, 100.0, 128.5)
  pinch(tab, 60.0)
  expect tab.texts(css(".caption strong")) == ["Jade grain, from 21 mm down"]

  click(tab, "Paint")
  counts = tally_of(tab)
  pinch(tab, 60.0)
  expect tally_of(tab) == counts
}

test "the tally counts each color, and choosing one dims the rest" {
  set_time_limit(120s)
  tab = open_page()
  expect tally_of(tab) == [
    "Chalk 3,840", "Coral 5,120", "Saffron 5,760", "Jade 7,040", "Cobalt 7,680", "Orchid 7,680",
    "Plum 26,880", "Slate 32,000",
  ]

  tab.click("Jade 7,040")
  look(tab, () => expect [143.0, 128.0].map(y => hue_at(tab, 320.0, y)) == [:dark, :green])
  expect tab.texts(css(".caption p")) == ["0 grains lie above the original surface."]

  tab.click("Jade 7,040")
  look(tab, () => expect hue_at(tab, 320.0, 143.0) == :red)
}

test "each color's count lasts through a throw, a replay, an undo and a visit to the challenge" {
  set_time_limit(240s)
  tab = open_page()
  counts = tally_of(tab)
  touch(tab, 320.0, 160.0)
  for label in ["Replay", "Undo", "Challenge"] {
    wait(300ms)
    expect tally_of(tab) == counts
    click(tab, label)
  }

  // A first round has chalk, clay and slate, and a color for each of its three craters.
  expect (counts.size, tally_of(tab).size) == (8, 6)
  click(tab, "Throw")
  expect tally_of(tab) == counts
  wait(1200ms)
  look(tab, () => {
    expect [143.0, 136.0, 128.0].map(y => hue_at(tab, 320.0, y)) == [:red, :yellow, :green]
  })
}

test "the caption is of the grain or the color that was chosen last, until a change of tab" {
  set_time_limit(120s)
  tab = open_page()
  of_grain: List<Text> = ["Chalk grain, from the surface", "It lies where it was poured."]
  touch(tab, 100.5, 149.5)
  expect caption(tab) == of_grain
  click(tab, "Jade 7,040")
  expect caption(tab)[0] == "Where the jade went"
  touch(tab, 100.5, 149.5)
  expect caption(tab) == of_grain and chosen_colors(tab) == ["Jade 7,040"]

  for label in ["Paint", "Throw"] { click(tab, label) }
  expect caption(tab) == [] and chosen_colors(tab) == []
}

test "a color can be followed at a question, until the answer" {
  set_time_limit(120s)
  tab = open_page(address: "/#{first_code}")
  wait_for_question(tab)
  click(tab, "Coral 2,800")
  expect caption(tab) == ["Where the coral went", "1,072 grains lie above the original surface."]
  click(tab, "Crater B")
  expect caption(tab) == [] and chosen_colors(tab) == []
}
