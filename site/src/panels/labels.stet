// Words that are pinned to places in the tank: the ruler's depths, and the craters' letters.
import ../challenge { Challenge }
import ../evidence { Crater }
import ../grain { bed_depth }
import ../places { Point, point }
import ../session
import ./swatch { Swatch }

const ordinals: List<Text> = ["1st", "2nd", "3rd", "4th", "5th"]

pub view Labels() {
  if session.shown.challenge is some(round) and (round.is_hidden() or round.curtain > 0.3) {
    return
  }
  for depth in [0, 50, 100] {
    <Pin place={point(-18.0, F64(bed_depth - depth))} class="ruler" aria-hidden="true">
      "{depth}"
    </Pin>
  }
  if session.shown.challenge is some(round) {
    for crater in round.secret.craters.sorted_by(it => it.middle) key crater.middle {
      <Letter crater={crater} round={round}/>
    }
  }
}

view Letter(crater: Crater, round: Challenge) {
  is_aside = round.question() is some(asked) and crater != asked.older and crater != asked.younger

  <Pin place={point(F64(crater.middle), bed_depth + 14)} class="letter" class.aside={is_aside}>
    <Swatch pigment={crater.pigment}/>
    {round.secret.letter_of(crater)}
    if round.is_over() and round.secret.craters.find(crater) is some(turn) {
      <small>" {ordinals[turn]}"</small>
    }
  </Pin>
}

// Keeps its children over a place in the tank.
view Pin(place: Point, children: view(), ...span) {
  live at = session.shown.camera.to_window(place)

  <span class="pin" style.left="{@at.x}px" style.top="{@at.y}px" ...>children()</span>
}
