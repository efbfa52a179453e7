// Everything that the page shows, and how it changes with time. It's all kept on the CPU, so
// losing the GPU loses nothing.
import random
import ./aim
import ./camera { Camera }
import ./challenge { Challenge }
import ./demo { Demo }
import ./display { Display, Entrance }
import ./draft { Adjustment, Draft }
import ./evidence { Crater, Pair }
import ./film { Pace }
import ./grain { Grain, bed_depth }
import ./journey
import ./layers { Layers, Pattern }
import ./link { Link }
import ./pigment { Pigment }
import ./places { Point, point }
import ./plan { Change, Site, Span }
import ./pockets
import ./stone { Stone, Weight }
import ./tank { Tank }
import ./trial { Trial }
import ./bed

part lesson
part painting
part pressing
part setting
part throwing

pub table Mode | label: Str {
  throwing     | "Throw"
  painting     | "Paint"
  challenge    | "Challenge"
  setting      | "Set"
}

// The choices that a person makes with the page's buttons.
pub data Settings { weight: Weight = :cobble, pace: Pace = :normal, paint: Pigment = :coral }

// The latest stone, and the tank as it was before.
pub data LastThrow { tank: Tank, stone: Stone }

// What was there before a Smooth, or before a run of the demo that the person started. While
// there's one, Undo goes back to it, whatever has been thrown since by the demo or a replay.
pub data Checkpoint { layers: Layers, tank: Tank, is_before_demo: Bool }

// The person's own tank while another is on show, and the layers that it was poured in.
pub data SetAside { layers: Layers, tank: Tank, last_throw: LastThrow?, checkpoint: Checkpoint? }

// A class challenge and its tank, while another tab is open.
pub data Parked { round: Challenge, tank: Tank }

// `pointer` is in the window's pixels.
// `earlier_layers` has those from before each step since Paint was opened. `chosen` has the layers
// that the person has just chosen there, until the page takes them to keep.
pub type World {
  pub readonly layers: Layers,
  earlier_layers: List<Layers> = [],
  pub readonly chosen: Layers? = none,
  pub readonly tank: Tank,
  pub readonly display: Display,
  pub camera: Camera = Camera(),
  pub settings: Settings = Settings {},
  pointer: Point? = none,
  pub readonly grip: Grip = :open,
  before_press: BeforePress? = none,
  pub readonly last_throw: LastThrow? = none,
  pub readonly checkpoint: Checkpoint? = none,
  is_replaying: Bool = false,
  pub readonly challenge: Challenge? = none,
  pub readonly parked: Parked? = none,
  pub readonly set_aside: SetAside? = none,
  pub readonly draft: Draft = Draft(),
  is_setting: Bool = false,
  pub readonly trial: Trial? = none,
  pub is_link_refused: Bool = false,
  pub demo: Demo? = none,
  pub chance: random.Rng,
}
  // In every tank that's on show or can come back, each grain has the color poured at its home.
  claim if @challenge is some(round) {
    round.lineup.gives(@tank.bed.pigments)
  } else if @is_setting {
    pockets.give(@draft.plan.craters(), @tank.bed.pigments)
  } else {
    @layers.give(@tank.bed.pigments)
  }
  claim if @last_throw is some(last) { @layers.give(last.tank.bed.pigments) }
  claim if @checkpoint is some(saved) { saved.layers.give(saved.tank.bed.pigments) }
  claim if @set_aside is some(own) {
    own.layers.give(own.tank.bed.pigments)
      and (if own.last_throw is some(last) { own.layers.give(last.tank.bed.pigments) })
      and if own.checkpoint is some(saved) { saved.layers.give(saved.tank.bed.pigments) }
  }
  // A checkpoint is set aside with its tank, so Undo can't bring it into another tab.
  claim @set_aside is none or @checkpoint is none
  // The person's own tank is waiting for them when a challenge ends, or they leave Set.
  claim if @challenge is not none or @is_setting {
    @set_aside?.layers == @layers and @last_throw is none
  }
  claim @challenge is none or not @is_setting
  claim bed.is_stock_of(@display.stock, @tank.bed.pigments)
  // For as long as a question is asked, the sand on show is still, and the question is fair in it.
  claim if @challenge is some(round) { round.is_staged_in(@tank) and @last_throw is none }
  claim if @parked is some(away) {
    @challenge is none
      and away.round.is_class()
      and away.round.is_staged_in(away.tank)
      and away.round.lineup.gives(away.tank.bed.pigments)
  }
  // A try is of the plan as it is now, and its answer key is fair in the sand on show.
  claim if @trial is some(tried) {
    @is_setting and tried.lineup.craters == @draft.plan.craters() and tried.is_staged_in(@tank)
  } else {
    not @is_setting or (@tank.throws() == 0 and @tank.is_still())
  }
  // The picture is of this bed, unless the craters are being made in secret. While a question is
  // asked, it has nothing of any other bed in it.
  claim @challenge?.is_hidden() == true or @display.film.after.shows(@tank.bed)
  claim if @challenge?.is_asking() == true { @display.film.rests_on(@tank.bed) }
  // The journey on show is up to date, and there's none while the craters are being made in secret.
  claim if @display.traced is some(traced) {
    traced.journey.runs_from_home_to(@tank.bed) and @challenge?.is_hidden() != true
  }

pub fn World.new(seed: Int = 1, take layers: Layers = Layers.of(:rainbow)) -> World {
  tank = Tank(layers.pour())
  World { layers, display: Display(tank), tank, chance: random.new(seed) }
}

pub fn World.advance(edit self, seconds: F64) {
  claim @keeps_evidence_of(old self)

  // Time only changes the tab to refuse a link, and then the person has their own tank back.
  claim if @mode() == old @mode() {
    identical(@set_aside, old @set_aside)
  } else {
    old (@is_hidden() and @challenge?.is_class() == true)
      and @is_link_refused
      and @mode() == :throwing
      and identical(@tank, old @own_tank())
      and identical(@last_throw, old @own_last_throw())
      and identical(@checkpoint, old @own_checkpoint())
  }

  // Time doesn't change the speed of their tank, except to end a replay.
  claim @own_pace() == old @own_pace()

  // The plan waits just as it was, and so does a class challenge while another tab is open.
  claim @draft.plan == old @draft.plan and identical(@parked, old @parked)

  // Neither the demo nor a challenge gives the page layers to keep.
  claim @chosen == old @chosen

  // However long the demo runs, the way back stays the same. Without it, so does the latest stone.
  claim if @mode() == old @mode() { identical(@checkpoint, old @checkpoint) }
  claim if @mode() == old @mode() and old @demo is none { identical(@last_throw, old @last_throw) }

  // Time only brings other colors when the demo, or a hidden challenge, pours a fresh bed.
  claim if old (@demo is none and not @is_hidden()) { @tank.bed.pigments == old @tank.bed.pigments }

  // The view holds steady through an impact, but not through the long slide that may follow it.
  if @tank.bed.loose.is_empty() or @pace() == :paused {
    @camera.make_room_for(F64(@tank.bed.peak()))
  }

  @camera.ease(seconds)
  demo.advance(edit self, seconds)
  if not @advance_round(seconds) { return @refuse_link() }
  if edit @trial is some(tried) { tried.advance(edit @tank) }
  if @is_hidden() and not @display.film.is_gliding { return }
  if @display.roll(edit @tank, seconds, @pace()) { @end_replay() }
}

pub fn World.is_hidden(self) -> Bool { @challenge?.is_hidden() == true }

// The bed on show is a challenge's or a plan's, and isn't poured in the person's layers.
pub fn World.shows_pockets(self) -> Bool { @challenge is not none or @is_setting }

// The open tab follows from what's on show, so the two can't disagree.
pub fn World.mode(self) -> Mode {
  if @challenge is not none {
    :challenge
  } else if @is_setting {
    :setting
  } else if @set_aside is not none {
    :painting
  } else {
    :throwing
  }
}

// The tank that the person throws at, whether or not it's on show. Once they've painted other
// layers, it's the fresh bed of those.
pub spec fn World.own_tank(self) -> Tank {
  if @set_aside is some(own) and own.layers == @layers { own.tank } else { @tank }
}

pub spec fn World.own_last_throw(self) -> LastThrow? {
  if @set_aside is some(own) and own.layers == @layers { own.last_throw } else { @last_throw }
}

pub spec fn World.own_checkpoint(self) -> Checkpoint? {
  if @set_aside is some(own) and own.layers == @layers { own.checkpoint } else { @checkpoint }
}

// The speed of their tank, once any replay is over.
pub spec fn World.own_pace(self) -> Pace {
  if @is_replaying { :normal } else { @settings.pace }
}

// The person's tank, its speed, what they can undo in it, and their layers are all as they were.
pub spec fn World.keeps_own_of(self, was: World) -> Bool {
  identical(@own_tank(), was.own_tank())
    and identical(@own_last_throw(), was.own_last_throw())
    and identical(@own_checkpoint(), was.own_checkpoint())
    and @own_pace() == was.own_pace()
    and @layers == was.layers
    and @chosen == was.chosen
}

// The speed of the tank on show. The one in `settings` is only for the person's own.
fn World.pace(self) -> Pace {
  if @shows_pockets() { :normal } else { @settings.pace }
}

pub fn World.set_pace(edit self, pace: Pace) { (@settings.pace, @is_replaying) = (pace, false) }

fn World.end_replay(edit self) {
  if @is_replaying { @set_pace(:normal) }
}

// Only the page may move a challenge's or a plan's sand, so this does nothing there. Nor do
// `smooth` and `pour`.
pub fn World.throw(edit self, stone: Stone) {
  if @shows_pockets() or @tank.is_full() { return }
  @last_throw = LastThrow { tank: @tank, stone }
  @tank.throw(stone)
  if @settings.pace == :paused or @is_replaying { @set_pace(:normal) }
}

// Puts another tank on show, which is a round's, the plan's or else the person's own.
fn World.show(
  edit self,
  take tank: Tank,
  entrance: Entrance,
  take round: Challenge? = none,
  is_plan: Bool = false,
) {
  proved require entrance != :hidden_pour
  proved require if round is some(staged) {
    staged.is_staged_in(tank)
      and not staged.is_asking()
      and staged.lineup.gives(tank.bed.pigments)
      and @set_aside?.layers == @layers
      and not is_plan
  } else if is_plan {
    pockets.give(@draft.plan.craters(), tank.bed.pigments)
      and tank.throws() == 0
      and tank.is_still()
      and @set_aside?.layers == @layers
  } else {
    @layers.give(tank.bed.pigments)
  }

  is_secret = @is_hidden() and @challenge?.is_class() == true
  if round is not none {
    @parked = none
  } else if @challenge is some(left) and left.is_class() {
    @parked = Parked { round: left, tank: @tank }
  }

  @display.change_to(tank, if is_secret { :class_visit } else { entrance })
  (@tank, @challenge, @last_throw) = (tank, round, none)
  (@is_setting, @trial) = (is_plan, none)
  @end_replay()
}

pub fn World.smooth(edit self) {
  if not @shows_pockets() { @show(Tank(@layers.pour()), :rewind) }
}

// Painting never recolors a grain. It pours a fresh bed.
pub fn World.pour(edit self, take layers: Layers) {
  if @shows_pockets() or layers == @layers { return }
  (@tank, @layers, @last_throw) = (Tank(layers.pour()), layers, none)
  @display.change_to(@tank, :pour)
}

// The person's craters come back when they do, unless they've painted other layers meanwhile.
pub fn World.enter(edit self, mode: Mode) {
  claim @mode() == mode and @keeps_own_of(old self) and @draft.plan == old @draft.plan
  claim identical(@class_round(), old @class_round())

  if mode == @mode() { return }
  @leave_tab()
  match mode {
    :throwing => @bring_back_own()
    :painting => @show(Tank(@layers.pour()), :visit)
    :challenge => if @parked is none { @start_round() } else { @resume_round() }
    :setting => @show_plan(:visit)
  }
}

fn World.leave_tab(edit self) {
  if @set_aside?.layers != @layers {
    checkpoint = @checkpoint.take()
    @set_aside = SetAside { layers: @layers, tank: @tank, last_throw: @last_throw, checkpoint }
  }

  (@grip, @before_press, @earlier_layers) = (:open, none, [])
  @camera.pull_back()
}

fn World.bring_back_own(edit self) {
  proved require @set_aside?.layers == @layers

  own = copy (@set_aside else panic("a tank was set aside"))
  @show(own.tank, :visit)
  (@set_aside, @last_throw, @checkpoint) = (none, own.last_throw, own.checkpoint)
}

pub fn World.can_undo(self) -> Bool {
  if @mode() == :painting { return not @earlier_layers.is_empty() }
  if @is_planning() { return @draft.can_undo() }
  @checkpoint is not none or @last_throw is not none
}

pub fn World.undo(edit self) {
  match @mode() {
    :painting => @take_back_paint()
    :setting => @take_back_change()
    :throwing | :challenge => @take_back_step()
  }
}

// Traces the grain at a place, and says whether one is there.
pub fn World.trace_at(edit self, place: Point) -> ignorable Bool {
  @trace(journey.grain_near(place, @tank) else return false)
  true
}

// Nothing is traced behind the curtain.
pub fn World.trace(edit self, traveler: Grain) {
  if not @is_hidden() { @display.trace(traveler, @tank) }
}

pub fn World.stop_tracing(edit self) { @display.stop_tracing() }

pub fn World.light(edit self, pigment: Pigment?) { @display.light(pigment) }
