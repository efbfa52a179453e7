// Words that are pinned to places in the tank: the ruler's depths, and the craters' letters.
import ../evidence { Crater, Pair }
import ../grain { bed_depth }
import ../places { Point, point }
import ../pockets
import ../ruler
import ../session
import ./swatch { Swatch }

const ordinals: List<Text> = ["1st", "2nd", "3rd", "4th", "5th"]

pub view Labels() {
  if session.shown.challenge is some(round) and (round.is_hidden() or round.curtain > 0.3) {
    return
  }
  <Ruler/>
  if session.shown.challenge is some(round) {
    <Letters craters={round.lineup.craters} asked={round.pair()} has_turns={round.is_over()}/>
  }
  if session.shown.sketch is some(sketch) {
    <Letters craters={sketch.craters} chosen={sketch.chosen}/>
  }
  if session.shown.trial is some(tried) { <Letters craters={tried.lineup.craters}/> }
}

// Only the top number has the unit, so that the others cover little sand.
view Ruler() {
  for index, notch in ruler.notches(session.shown.camera) {
    <span
      class="pin ruler"
      aria-hidden="true"
      style.left="{notch.at.x}px"
      style.top="{notch.at.y}px"
    >
      {notch.number()}
      if index == 0 { <small>" mm"</small> }
    </span>
  }
}

// The craters are listed oldest first.
view Letters(craters: [Crater], asked: Pair? = none, chosen: Int? = none, has_turns: Bool = true) {
  for crater in craters.sorted_by(it => it.middle) key crater.middle {
    <Pin
      place={point(F64(crater.middle), bed_depth + 14)}
      class="letter"
      class.aside={asked is some(pair) and crater != pair.older and crater != pair.younger}
      class.overview={asked is none}
      class.chosen={crater.middle == chosen}
    >
      <Swatch pigment={crater.pigment}/>
      {pockets.letter_of(craters, crater)}
      if has_turns and craters.find(crater) is some(turn) { <small>" {ordinals[turn]}"</small> }
    </Pin>
  }
}

// Keeps its children over a place in the tank.
view Pin(place: Point, children: view(), ...span) {
  live at = session.shown.camera.to_window(place)

  <span class="pin" style.left="{@at.x}px" style.top="{@at.y}px" ...>children()</span>
}
