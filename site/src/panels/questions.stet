// A challenge's questions, their answers and the score.
import ../evidence { Crater }
import ../quiz { Quiz }
import ../lineup { Lineup }
import ../session { send }
import ./share { Share }
import ./swatch { Swatch }

pub view Questions() {
  // It's false on coming back to this tab, when Go on mustn't take the focus from the tabs.
  var has_answered = false

  fn answer(crater: Crater) {
    @has_answered = true
    send(:answer(crater))
  }

  round = session.shown.challenge else return

  if round.quiz is some(open) {
    <p class="prompt" role="status">{prompt(open, round.lineup)}</p>
    if open.is_over() {
      // It never takes the focus, since one Enter too many would throw the score away.
      <button class="primary" on.click={session.next_round()}>"Next round"</button>
    } else if open.mark() is not none {
      <button class="primary" autofocus={@has_answered} on.click={send(:move_on)}>"Go on"</button>
    } else if open.pair() is some(asked) {
      <Choices
        craters={[asked.older, asked.younger]}
        lineup={round.lineup}
        on.choose={answer(value)}
      />
    } else {
      <Choices craters={round.lineup.craters} lineup={round.lineup} on.choose={answer(value)}/>
    }
    <span class="progress">
      if round.origin is :random(number) { "Round {number}" } else { "Class challenge" }
      for index in 0..open.size() {
        <i
          class.right={open.marks.get(index) == true}
          class.wrong={open.marks.get(index) == false}
        ></i>
      }
    </span>
    if open.findings.link is some(sent) { <Share link={sent} key={sent.fingerprint}/> }
  } else {
    <p class="prompt">"Stones are falling behind the curtain…"</p>
  }
}

// They're always offered from left to right, so that the order gives nothing away.
view Choices(craters: [Crater], lineup: Lineup, on.choose: Crater) {
  for crater in craters.sorted_by(it => it.middle) key crater.middle {
    <button on.click={on.choose(crater)}>
      <Swatch pigment={crater.pigment}/>"Crater {lineup.letter_of(crater)}"
    </button>
  }
}

fn prompt(open: Quiz, lineup: Lineup) -> Text {
  if open.asks_for_oldest() and open.findings.oldest is some(first) {
    is_right = open.mark() else return "Which crater is the oldest of all?"
    return "{verdict(is_right)} {lineup.letter_of(first)} is the oldest."
  }

  asked = open.pair() else {
    order = lineup.craters.map(crater => lineup.letter_of(crater)).join(", ")
    return "You read {open.marks.count(it => it)} of {open.marks.size} right. The stones fell in the order {order}."
  }

  is_right = open.mark() else return "Which crater is older?"
  reason = "{asked.younger.pigment.label} lies on {asked.older.pigment.name} in the frame"
  "{verdict(is_right)} {reason}, so {lineup.letter_of(asked.older)} is older."
}

fn verdict(is_right: Bool) -> Str {
  if is_right { "Right!" } else { "Not quite." }
}
