// A challenge's questions, their answers and the score.
import ../evidence { Question }
import ../quiz { Quiz }
import ../secret { Secret }
import ../session { send }
import ./share { Share }
import ./swatch { Swatch }

pub view Questions() {
  round = session.shown.challenge else return

  if round.quiz is some(open) {
    <p class="prompt" role="status">{prompt(open, round.secret)}</p>
    match (open.question(), open.mark()) {
      (none, _) => <button class="primary" autofocus on.click={session.next_round()}>
        "Next round"
      </button>
      (some(asked), none) => <Choices asked={asked} plan={round.secret}/>
      else => <button class="primary" autofocus on.click={send(:move_on)}>"Go on"</button>
    }
    <span class="progress">
      if round.origin is :random(number) { "Round {number}" } else { "Class challenge" }
      for index in 0..open.questions.size {
        <i
          class.right={open.marks.get(index) == true}
          class.wrong={open.marks.get(index) == false}
        ></i>
      }
    </span>
    if round.link is some(sent) { <Share link={sent} key={sent.fingerprint}/> }
  } else {
    <p class="prompt">"Stones are falling behind the curtain…"</p>
  }
}

// The left crater is always offered first, so that the order gives nothing away.
view Choices(asked: Question, plan: Secret) {
  for crater in [asked.older, asked.younger].sorted_by(it => it.middle) key crater.middle {
    <button on.click={send(:answer(crater))}>
      <Swatch pigment={crater.pigment}/>"Crater {plan.letter_of(crater)}"
    </button>
  }
}

fn prompt(open: Quiz, plan: Secret) -> Text {
  asked = open.question() else {
    order = plan.craters.map(crater => plan.letter_of(crater)).join(", ")
    return "You read {open.marks.count(it => it)} of {open.marks.size} right. The stones fell in the order {order}."
  }

  is_right = open.mark() else return "Which crater is older?"
  reason = "{asked.younger.pigment.label} lies on {asked.older.pigment.name} in the frame"
  "{if is_right { "Right!" } else { "Not quite." }} {reason}, so {plan.letter_of(asked.older)} is older."
}
