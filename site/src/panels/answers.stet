// The answer key of a plan that's being tried.
import ../trial { Trial }
import ./share { Share }

pub view Answers(trial: Trial) {
  lineup = trial.lineup

  <div class="answers" role="status">
    if trial.answers is some(made) {
      <ul aria-label="Answer key">
        for at, asked in made.findings.pairs key at {
          <li>
            "{lineup.letter_of(asked.older)} is older than {lineup.letter_of(asked.younger)}."
          </li>
        }
        for at, pair in made.omissions key at {
          names = "{lineup.letter_of(pair.left)} and {lineup.letter_of(pair.right)}"
          <li class="muted">"{names} aren't asked about: {pair.reason.words}."</li>
        }
        if made.findings.oldest is some(first) {
          <li>"{lineup.letter_of(first)} is the oldest."</li>
        } else {
          <li class="muted">"The oldest isn't asked for: the pairs don't settle it."</li>
        }
        <li>"The whole order {if made.settles_order { "is" } else { "isn't" }} settled."</li>
        if made.findings.link is none {
          <li class="warning">"Two questions are needed for a link."</li>
        }
      </ul>
    } else {
      <p class="prompt">"The stones are falling…"</p>
    }
  </div>
  if trial.answers?.findings.link is some(sent) { <Share link={sent} is_shown={true}/> }
}
