// The steps that a teacher takes under Set. The bed on show is always the plan's.
part of world

// Nothing has changed but the plan, its try and its bed, and those only if Set was open.
pub spec fn World.only_set_differs_from(self, was: World) -> Bool {
  if not was.is_setting { return identical(self, was) }
  @is_setting and @keeps_own_of(was) and identical(@parked, was.parked)
}

pub fn World.is_planning(self) -> Bool { @is_setting and @trial is none }

pub fn World.choose_span(edit self, span: Span) { @draft.span = span }

pub fn World.choose_crater(edit self, middle: Int) {
  if @is_planning() { @draft.choose(middle) }
}

fn World.change_plan(edit self, change: Change) {
  claim @only_set_differs_from(old self)

  var changed = copy @draft
  changed.make(change)
  @redraft(changed)
}

pub fn World.adjust(edit self, adjustment: Adjustment) {
  claim @only_set_differs_from(old self)

  @change_plan(@draft.change_for(adjustment) else return)
}

fn World.take_back_change(edit self) {
  claim @only_set_differs_from(old self)

  var earlier = copy @draft
  earlier.undo()
  @redraft(earlier)
}

// A press that another finger still holds is dropped, since its crater may have gone.
fn World.redraft(edit self, take next: Draft) {
  if not @is_planning() { return }
  if next.plan != @draft.plan {
    @tank = Tank(pockets.pour(next.plan.craters()))
    @display.change_to(@tank, :pour)
  }

  (@draft, @grip) = (next, :open)
}

fn World.show_plan(edit self, entrance: Entrance) {
  proved require entrance != :hidden_pour and @set_aside?.layers == @layers

  @show(Tank(pockets.pour(@draft.plan.craters())), entrance, is_plan: true)
  @draft.refusal = none
}

pub fn World.try_plan(edit self) {
  claim @only_set_differs_from(old self) and identical(@tank, old @tank)

  if not @is_planning() { return }
  lineup = @draft.plan.lineup() else return
  (@trial, @grip) = (Trial(lineup), :open)
  @camera.pull_back()
}

pub fn World.edit_plan(edit self) {
  claim @only_set_differs_from(old self) and @tank.bed.pigments == old @tank.bed.pigments

  if @trial is none { return }
  @show_plan(:rewind)
  @grip = :open
}
