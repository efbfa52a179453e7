// The steps that a teacher takes under Set.
part of world

// A plan's bed, and its try if there is one.
pub type Bench { pub readonly tank: Tank, pub readonly trial: Trial? = none }

// The bed is this plan's, and is untouched until a try. A try is of the plan as it is now, and its
// answer key is fair in the sand on show.
spec fn Bench.is_for(self, planned: Plan) -> Bool {
  pockets.give(planned.craters(), @tank.bed.pigments)
    and if @trial is some(tried) {
      tried.lineup.craters == planned.craters() and tried.is_staged_in(@tank)
    } else {
      @tank.throws() == 0 and @tank.is_still()
    }
}

fn Bench.new(planned: Plan) -> Bench { Bench { tank: Tank(pockets.pour(planned.craters())) } }

pub fn World.trial(self) -> read Trial? {
  if @tab is :setting(bench) and bench.trial is some(tried) { tried } else { none }
}

pub fn World.is_planning(self) -> Bool { @tab is :setting(bench) and bench.trial is none }

pub fn World.choose_span(edit self, span: Span) { @draft.span = span }

pub fn World.choose_crater(edit self, middle: Int) {
  if @is_planning() { @draft.choose(middle) }
}

fn World.change_plan(edit self, change: Change) {
  claim @changes_only(:setting, old self)

  var changed = copy @draft
  changed.make(change)
  @redraft(changed)
}

pub fn World.adjust(edit self, adjustment: Adjustment) {
  claim @changes_only(:setting, old self)

  @change_plan(@draft.change_for(adjustment) else return)
}

fn World.take_back_change(edit self) {
  claim @changes_only(:setting, old self)

  var earlier = copy @draft
  earlier.undo()
  @redraft(earlier)
}

// A press that another finger still holds is dropped, since its crater may have gone.
fn World.redraft(edit self, take next: Draft) {
  :setting(bench) = edit @tab else return
  if bench.trial is not none { return }
  if next.plan != @draft.plan {
    bench = Bench(next.plan)
    @display.change_to(bench.tank, :pour)
  }

  (@draft, @grip) = (next, :open)
}

pub fn World.try_plan(edit self) {
  claim @changes_only(:setting, old self) and identical(@tank(), old @tank())

  :setting(bench) = edit @tab else return
  if bench.trial is not none { return }
  lineup = @draft.plan.lineup() else return
  (bench.trial, @grip) = (Trial(lineup), :open)
  @camera.pull_back()
}

fn World.advance_trial(edit self) {
  claim @changes_only(:setting, old self) and @draft.plan == old @draft.plan
  claim identical(@tank().bed, old @tank().bed)

  :setting(bench) = edit @tab else return
  if edit bench.trial is some(tried) { tried.advance(edit bench.tank) }
}

pub fn World.edit_plan(edit self) {
  claim @changes_only(:setting, old self) and @tank().bed.pigments == old @tank().bed.pigments

  :setting(bench) = edit @tab else return
  if bench.trial is none { return }
  bench = Bench(@draft.plan)
  @display.change_to(bench.tank, :rewind)
  (@draft.refusal, @grip) = (none, :open)
}
