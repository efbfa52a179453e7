// Everything that the page shows, and how it changes with time. It's all kept on the CPU, so
// losing the GPU loses nothing. Each tab has a part of its own, and so does a press.
import random
import ./aim
import ./bed
import ./camera { Camera }
import ./challenge { Challenge }
import ./demo { Demo }
import ./display { Display, Entrance }
import ./draft { Adjustment, Draft }
import ./evidence { Crater, Pair }
import ./film { Pace }
import ./findings { was_dug_before, was_dug_first }
import ./grain { Grain, bed_depth }
import ./journey
import ./layers { Layers, Pattern }
import ./link { Link }
import ./pigment { Pigment }
import ./places { Point, point }
import ./plan { Change, Plan, Site, Span }
import ./pockets
import ./stone { Stone, Weight }
import ./tank { Tank }
import ./trial { Trial }

part lesson
part painting
part pressing
part setting
part throwing

pub table Mode | label: Str {
  throwing     | "Throw"
  painting     | "Paint"
  challenge    | "Challenge"
  setting      | "Set"
}

// The open tab, with what's on show in it. Throw shows the person's own tank, and each of the
// others has a tank of its own.
pub type Tab = throwing | painting(Easel) | challenge(Lesson) | setting(Bench)

fn Tab.tank(self) -> edit Tank? {
  match edit self {
    :throwing => none
    :painting(easel) => easel.tank
    :challenge(lesson) => lesson.tank
    :setting(bench) => bench.tank
  }
}

fn Tab.round(self) -> read Challenge? {
  if self is :challenge(lesson) { lesson.round } else { none }
}

// The choices that a person makes with the page's buttons.
pub data Settings { weight: Weight = :cobble, pace: Pace = :normal, paint: Pigment = :coral }

// `parked` is a class challenge while another tab is open. `chosen` has the layers that the person
// has just chosen under Paint, until the page takes them to keep. `pointer` is in the window's
// pixels.
pub type World {
  pub readonly own: OwnTank,
  pub readonly tab: Tab = :throwing,
  pub readonly parked: Lesson? = none,
  pub readonly draft: Draft = Draft(),
  pub readonly display: Display,
  pub readonly chosen: Layers? = none,
  pub camera: Camera = Camera(),
  pub settings: Settings = Settings {},
  is_replaying: Bool = false,
  pointer: Point? = none,
  pub readonly grip: Grip = :open,
  before_press: BeforePress? = none,
  pub is_link_refused: Bool = false,
  pub demo: Demo? = none,
  pub chance: random.Rng,
}
  claim if @tab is :setting(bench) { bench.is_for(@draft.plan) }
  claim if @parked is some(away) { away.round.is_class() and @tab is not :challenge(_) }
  claim is_display_of(@display, @tab.tank() else @own.tank, @tab.round())

spec fn is_display_of(shown: Display, tank: Tank, round: read Challenge?) -> Bool {
  is_hidden = round?.is_hidden() == true

  // The picture is of this bed, unless the craters are being made in secret. While a question is
  // asked, it has nothing of any other bed in it. The journey on show is up to date, and there's
  // none behind the curtain.
  bed.is_stock_of(shown.stock, tank.bed.pigments)
    and (is_hidden or shown.film.after.shows(tank.bed))
    and (if round?.is_asking() == true { shown.film.rests_on(tank.bed) })
    and if shown.traced is some(traced) {
      traced.journey.runs_from_home_to(tank.bed) and not is_hidden
    }
}

pub fn World.new(seed: Int = 1, take layers: Layers = Layers.of(:rainbow)) -> World {
  tank = Tank(layers.pour())
  World { display: Display(tank), own: OwnTank { tank, layers }, chance: random.new(seed) }
}

pub fn World.mode(self) -> Mode {
  match @tab {
    :throwing => :throwing
    :painting(_) => :painting
    :challenge(_) => :challenge
    :setting(_) => :setting
  }
}

// The tank on show.
pub fn World.tank(self) -> read Tank { @tab.tank() else @own.tank }

// The person's layers, as they've painted them so far.
pub fn World.layers(self) -> read Layers {
  if @tab is :painting(easel) { easel.layers } else { @own.layers }
}

pub fn World.challenge(self) -> read Challenge? { @tab.round() }

pub fn World.is_hidden(self) -> Bool { @challenge()?.is_hidden() == true }

// The bed on show is a challenge's or a plan's, and isn't poured in the person's layers.
pub fn World.shows_pockets(self) -> Bool { @tab is :challenge(_) | :setting(_) }

// The tank that Throw would show. Once the person has painted other layers, it's the fresh bed of
// those.
pub spec fn World.own_work(self) -> OwnTank {
  if @tab is :painting(easel) and easel.layers != @own.layers {
    OwnTank { layers: easel.layers, tank: easel.tank }
  } else {
    @own
  }
}

// The speed of their tank, once any replay is over.
pub spec fn World.own_pace(self) -> Pace {
  if @is_replaying { :normal } else { @settings.pace }
}

// The person's tank, its layers, what they can undo in it, and its speed are all as they were.
pub spec fn World.keeps_own_of(self, was: World) -> Bool {
  identical(@own_work(), was.own_work()) and @own_pace() == was.own_pace()
}

// So are their plan, and any layers that are waiting to be kept.
pub spec fn World.keeps_work_of(self, was: World) -> Bool {
  @keeps_own_of(was) and @draft.plan == was.draft.plan and @chosen == was.chosen
}

// Nothing has changed but what belongs to one tab, and that only if it was open.
pub spec fn World.changes_only(self, mode: Mode, was: World) -> Bool {
  if was.mode() != mode { return identical(self, was) }
  @mode() == mode
    and identical(@parked, was.parked)
    and (mode == :throwing or (identical(@own, was.own) and @own_pace() == was.own_pace()))
    and (mode == :painting or @chosen == was.chosen)
    and (mode == :setting or @draft.plan == was.draft.plan)
}

pub fn World.advance(edit self, seconds: F64) {
  claim @keeps_evidence_of(old self)

  // Time only changes the tab to refuse a link.
  claim if @mode() != old @mode() {
    old (@is_hidden() and @challenge()?.is_class() == true)
      and @is_link_refused
      and @mode() == :throwing
  }

  // The person's tank waits while another tab is open. Its speed only changes as a replay ends.
  claim if old @mode() != :throwing { identical(@own, old @own) }
  claim @own_pace() == old @own_pace()

  // The plan waits just as it was, and so does a class challenge while another tab is open.
  claim @draft.plan == old @draft.plan and identical(@parked, old @parked)

  // Neither the demo nor a challenge gives the page layers to keep.
  claim @chosen == old @chosen

  // However long the demo runs, the way back stays the same. Without it, so does the latest stone.
  claim identical(@own.checkpoint, old @own.checkpoint)
  claim if old @demo is none { identical(@own.last_throw, old @own.last_throw) }

  // Time only brings other colors when the demo, or a hidden challenge, pours a fresh bed.
  claim if old (@demo is none and not @is_hidden()) {
    @tank().bed.pigments == old @tank().bed.pigments
  }

  // The view holds steady through an impact, but not through the long slide that may follow it.
  if @tank().bed.loose.is_empty() or @pace() == :paused {
    @camera.make_room_for(F64(@tank().bed.peak()))
  }

  @camera.ease(seconds)
  demo.advance(edit self, seconds)
  if not @advance_round(seconds) { return @refuse_link() }
  @advance_trial()
  prove @keeps_evidence_of(old self)
  if not @is_hidden() or @display.film.is_gliding { @roll(seconds) }
}

fn World.roll(edit self, seconds: F64) {
  claim @changes_only(@mode(), old self) and @keeps_evidence_of(old self)

  pace = @pace()
  edit tank = @tab.tank() else @own.tank
  if @display.roll(edit tank, seconds, pace) { @end_replay() }
}

// The speed of the tank on show. The one in `settings` is only for the person's own.
fn World.pace(self) -> Pace {
  if @shows_pockets() { :normal } else { @settings.pace }
}

pub fn World.set_pace(edit self, pace: Pace) { (@settings.pace, @is_replaying) = (pace, false) }

fn World.end_replay(edit self) {
  if @is_replaying { @set_pace(:normal) }
}

pub fn World.enter(edit self, mode: Mode) {
  claim @mode() == mode and @keeps_work_of(old self)
  claim identical(@class_lesson(), old @class_lesson())

  if mode == @mode() { return }
  @drop_press()
  match mode {
    :throwing => @open(:throwing)
    :painting => @open(:painting(Easel { layers: @own.layers, tank: Tank(@own.layers.pour()) }))
    :challenge => if @parked.take() is some(away) { @resume_round(away) } else { @start_round() }
    :setting => {
      @open(:setting(Bench(@draft.plan)))
      @draft.refusal = none
    }
  }
}

// Puts a tab in the place of the open one. All that outlasts that is a class challenge, or other
// layers that were painted, which take the place of the person's craters.
fn World.open(edit self, take tab: Tab, entrance: Entrance = :visit) {
  proved require if tab is :setting(bench) { bench.is_for(@draft.plan) }
  proved require entrance == :class_visit
    or (entrance == :visit and tab.round()?.is_asking() != true)

  is_secret = @is_hidden() and @challenge()?.is_class() == true
  match replace(edit @tab, tab) {
    :painting(easel) => if easel.layers != @own.layers {
      @own = OwnTank { layers: easel.layers, tank: easel.tank }
    }
    :challenge(lesson) => if lesson.round.is_class() { @parked = lesson }
    :throwing | :setting(_) => {}
  }

  if @tab is :challenge(_) { @parked = none }
  @display.change_to(@tab.tank() else @own.tank, if is_secret { :class_visit } else { entrance })
  @end_replay()
  @camera.pull_back()
}

pub fn World.can_undo(self) -> Bool {
  match @tab {
    :throwing => @own.checkpoint is not none or @own.last_throw is not none
    :painting(easel) => not easel.earlier.is_empty()
    :challenge(_) => false
    :setting(bench) => bench.trial is none and @draft.can_undo()
  }
}

pub fn World.undo(edit self) {
  claim @changes_only(@mode(), old self) and @keeps_evidence_of(old self)

  match @mode() {
    :throwing => @take_back_step()
    :painting => @take_back_paint()
    :challenge => {}
    :setting => @take_back_change()
  }
}

// Traces the grain at a place, and says whether one is there.
pub fn World.trace_at(edit self, place: Point) -> ignorable Bool {
  @trace(journey.grain_near(place, @tank()) else return false)
  true
}

// Nothing is traced behind the curtain.
fn World.trace(edit self, traveler: Grain) {
  if not @is_hidden() { @display.trace(traveler, @tab.tank() else @own.tank) }
}

pub fn World.stop_tracing(edit self) { @display.stop_tracing() }

pub fn World.light(edit self, pigment: Pigment?) { @display.light(pigment) }
