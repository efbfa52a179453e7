// Stages a round under Challenge: which tank is on show, and where the camera looks.
part of world

// A pair's view is centered this many millimeters above the level surface, which is about where
// its letters and its blankets are.
const eye_level = 15

// It shows this much sand under the deeper bowl, so that the floor isn't on the window's edge, and
// this much beyond each outer rim, so that it's plain where each crater ends.
const floor_margin = 3
const side_margin = 30

// A round, and the tank that its craters are made in.
pub type Lesson { pub readonly round: Challenge, pub readonly tank: Tank }
  claim @round.lineup.gives(@tank.bed.pigments)
  // For as long as a question is asked, the sand is still, and the question is fair in it.
  claim @round.is_staged_in(@tank)

// If a question was waiting for its first answer, that's marked by how the stones really fell.
// Either of a pair is right just if its stone fell first, and any of the round's craters is right
// as the oldest just if the very first stone dug it.
pub spec fn World.has_marked(self, chosen: Crater, was: World) -> Bool {
  round = was.challenge() else return true
  open = round.quiz else return true
  if open.mark() is not none { return true }

  mark = @challenge()?.quiz?.mark()
  if open.pair() is some(asked) {
    if chosen == asked.older or chosen == asked.younger {
      other = if chosen == asked.older { asked.younger } else { asked.older }
      mark == was_dug_before(chosen, other, @tank().impacts)
    }
  } else if open.asks_for_oldest() and round.lineup.craters.has(chosen) {
    mark == was_dug_first(chosen, @tank().impacts)
  }
}

// A round keeps its craters, questions and marks, and no grain moves while a question is asked.
pub spec fn World.keeps_evidence_of(self, was: World) -> Bool {
  if was.challenge() is some(before) and before.quiz is some(open) {
    @challenge() is some(round)
      and round.lineup == before.lineup
      and round.quiz is some(now)
      and now.findings == open.findings
      and open.marks.is_prefix_of(now.marks)
      and if round.is_asking() { identical(@tank().bed, was.tank().bed) }
  }
}

// The class challenge and its tank, whether or not they're on show.
pub spec fn World.class_lesson(self) -> Lesson? {
  if @tab is :challenge(lesson) and lesson.round.is_class() { lesson } else { @parked }
}

// A link has begun its own challenge behind the curtain, or else has been refused. Either way, any
// earlier link's challenge is gone.
pub spec fn World.has_followed(self, code: Str) -> Bool {
  @parked is none
    and if Link.read(code) is some(sent) {
      @challenge()?.origin == :class(sent) and @is_hidden() and @tank().throws() == 0
    } else {
      @is_link_refused and @mode() == :throwing
    }
}

pub fn World.start_round(edit self) {
  claim @mode() == :challenge and @keeps_work_of(old self)

  next = Challenge(@challenge()?.next_round() else 1, edit @chance)
  @begin(next)
}

pub fn World.open_link(edit self, code: Str) {
  claim @has_followed(code) and @keeps_work_of(old self) and identical(@demo, old @demo)

  sent = Link.read(code) else return @refuse_link()
  @drop_press()
  @begin(Challenge.linked(sent))
}

// An earlier link's challenge is dropped too, or it might be taken for this one's.
fn World.refuse_link(edit self) {
  @enter(:throwing)
  (@is_link_refused, @parked) = (true, none)
}

fn World.begin(edit self, take round: Challenge) {
  proved require round.is_hidden()

  @open(:challenge(Lesson { tank: Tank(round.lineup.pour()), round }))
}

fn World.resume_round(edit self, take lesson: Lesson) {
  @open(:challenge(lesson), entrance: :class_visit)
  @frame_question()
}

// Returns false if the round came from a link that has to be refused.
fn World.advance_round(edit self, seconds: F64) -> Bool {
  claim @changes_only(:challenge, old self) and @keeps_evidence_of(old self)
  claim result or old (@is_hidden() and @challenge()?.is_class() == true)
  claim old @is_hidden() or @tank().bed.pigments == old @tank().bed.pigments

  :challenge(Lesson { round, tank }) = edit @tab else return true
  if not round.is_hidden() {
    round.raise_curtain(seconds)
    if round.is_over() { round.lineup.throw_next(edit tank) }
    return true
  }

  planned = copy round.lineup
  if not round.prepare(edit tank, seconds, edit @chance) { return false }

  // Craters that give too few pairs are planned again, in a bed of other colors.
  if round.lineup != planned { @display.change_to(tank, :hidden_pour) }
  if round.is_hidden() { return true }
  @display.change_to(tank, :unveiling)
  @frame_question()
  true
}

pub fn World.answer(edit self, older: Crater) {
  claim @has_marked(older, old self) and @keeps_evidence_of(old self)
  claim @changes_only(@mode(), old self) and @keeps_work_of(old self)
  claim identical(@tank(), old @tank())

  if edit @tab is :challenge(lesson) { lesson.round.answer(older) }
  @display.light(none)
  @frame_question()
}

// After the last question, the bed is smoothed, and the stones are thrown again in plain sight.
pub fn World.move_on(edit self) {
  claim @keeps_evidence_of(old self)
  claim @changes_only(:challenge, old self) and @tank().bed.pigments == old @tank().bed.pigments

  :challenge(Lesson { round, tank }) = edit @tab else return
  round.move_on()
  if round.is_over() {
    tank = Tank(round.lineup.pour())
    @display.change_to(tank, :rewind)
  }

  @frame_question()
}

// Shows a pair's craters and the place where their debris overlaps, or else the whole tank.
fn World.frame_question(edit self) {
  claim identical(self, World { ..old self, camera: @camera })

  asked = @challenge()?.pair() else return @camera.pull_back()
  var left = asked.from, right = asked.to, floor: Int = bed_depth
  for crater in [asked.older, asked.younger] {
    left = min(left, crater.middle - crater.radius)
    right = max(right, crater.middle + crater.radius)
    floor = min(floor, @tank().bed.height(crater.middle))
  }

  // A low window shows more across, or it would cut off the bowls.
  middle = point(F64(left + right) / 2.0, bed_depth + eye_level)
  height = 2.0 * (middle.y - F64(floor - floor_margin))
  width = F64(right - left + 2 * side_margin)
  @camera.frame(middle, max(width, height * @camera.width / @camera.height))
}
