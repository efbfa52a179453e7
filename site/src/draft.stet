// A plan as it's being worked on, with the way back through its changes.
import extra/undo
import ./plan { Change, Plan, Refusal, Span, grid }

// What the buttons can do to the chosen crater.
pub type Adjustment = left | right | earlier | later | remove

// `span` is for the next crater that's placed. `chosen` is the middle of the one that the buttons
// act on. `refusal` says why the latest change wasn't made.
pub type Draft {
  pub readonly plan: Plan = Plan(),
  history: undo.History<Plan> = undo.History<Plan>.new(max_steps: Size.largest()),
  pub span: Span = :medium,
  pub readonly chosen: Int? = none,
  pub refusal: Refusal? = none,
}

pub fn Draft.new() -> Draft { Draft {} }

pub fn Draft.choose(edit self, middle: Int) { (@chosen, @refusal) = (middle, none) }

pub fn Draft.chosen_turn(self) -> Size? { @plan.sites.find_where(site => site.middle == @chosen) }

// A change that's refused, or that changes nothing, isn't a step.
pub fn Draft.make(edit self, change: Change) {
  @refusal = none
  next = @plan.after(change) catch refusal {
    @refusal = refusal
    return
  }

  if next != @plan { @history.record(replace(edit @plan, next)) }
  match change {
    :place(site) => @chosen = site.middle
    :move(_, to) => @chosen = to
    :remove(_) => @chosen = none
    :swap(_) => {}
  }
}

// It's none if no crater is chosen, or there's no such turn to give it.
pub fn Draft.change_for(self, adjustment: Adjustment) -> Change? {
  turn = try @chosen_turn()
  match adjustment {
    :left => :move(turn, @plan.sites[turn].middle - grid)
    :right => :move(turn, @plan.sites[turn].middle + grid)
    :earlier => if turn > 0 { :swap(turn - 1) } else { none }
    :later => if turn + 1 < @plan.sites.size { :swap(turn) } else { none }
    :remove => :remove(turn)
  }
}

pub fn Draft.can_undo(self) -> Bool { @history.can_undo() }

pub fn Draft.undo(edit self) {
  @history.undo(edit @plan)
  @refusal = none
}
