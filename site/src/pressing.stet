// One press on the tank, from when it comes down until it's let go or canceled. It takes a grip
// that suits the open tab, and letting go throws the stone or makes the change that it holds.
part of world

// Three limits say that a drag is too short. This one comes first, and is for every press that aims
// a stone, or places or moves a crater. One that's let go fewer pixels than this from where it
// began is a tap there, since fingers slip.
const shortest_drag = 10.0

// A real drag that aims a stone still only drops it, if it covers fewer millimeters of the tank
// than this. That takes a close view, in which a millimeter is more than 10 / 6 pixels.
const shortest_throw = 6.0

// A real drag that holds a crater still leaves it where it is, if it goes fewer pixels than this
// sideways. That takes a drag that's nearly straight up or down.
const shortest_move = 4.0

// What a press is doing, for as long as it's held. `from` is in the window's pixels.
pub type Grip =
  | open
  | aiming(from: Point)
  | tracing
  | painting(depth: Int)
  | placing(from: Point)
  | moving(turn: Size, from: Point)

// What a press that's held may have changed, for putting back if it's canceled.
data BeforePress { layers: Layers, traced: Grain? }

pub fn World.press(edit self, pixel: Point) {
  // In a try, and once a challenge's curtain is up, a touch always traces the grain that's there.
  claim if old (@trial() is not none or (@mode() == :challenge and not @is_hidden())) {
    @display.traced?.journey.grain == old journey.grain_near(@camera.to_tank(pixel), @tank())
  }

  @pointer = pixel
  @before_press = BeforePress { layers: @layers(), traced: @display.traced?.journey.grain }
  if @is_hidden() { return }
  if @mode() == :painting { return @paint() }
  if @is_planning() { @grip_plan(pixel) } else { @grip_sand(pixel) }
}

// The plan only changes when the press is let go, so a pinch has nothing to take back.
fn World.grip_plan(edit self, pixel: Point) {
  turn = @draft.plan.turn_at(@camera.to_tank(pixel).x)
  @grip = if turn is some(held) { :moving(held, pixel) } else { :placing(pixel) }
}

// At full speed, a grain that happens to be flying past mustn't spoil a throw.
fn World.grip_sand(edit self, pixel: Point) {
  place = @camera.to_tank(pixel)
  can_throw = @mode() == :throwing and @tank().is_air_at(place)
  @stop_tracing()
  if (not can_throw or @settings.pace != :normal) and @trace_at(place) {
    @grip = :tracing
  } else if can_throw {
    @grip = :aiming(pixel)
  }
}

pub fn World.point_at(edit self, pixel: Point) {
  @pointer = pixel
  if @grip == :tracing { @trace_at(@camera.to_tank(pixel)) }
  if @grip is :painting(_) { @paint() }
}

fn World.paint(edit self) {
  depth = @pointer_depth() else return
  from = if @grip is :painting(last) { last } else { depth }
  @repaint(@layers().painted(from, depth, @settings.paint))
  @grip = :painting(depth)
}

// How far the pointer is below the surface of a level bed.
pub fn World.pointer_depth(self) -> Int? {
  (bed_depth - @camera.to_tank(try @pointer).y).floor().to_int_clamped(-1000, 1000)
}

// Where a press would end if it were let go now. A tap ends where it began.
fn World.end_of_press(self, from: Point) -> Point? {
  pixel = try @pointer
  if (pixel - from).length() < shortest_drag { from } else { pixel }
}

// The stone that letting go would throw.
pub fn World.held_stone(self) -> Stone? {
  :aiming(from) = @grip else return none
  start = @camera.to_tank(from)
  drag = @camera.to_tank(try @end_of_press(from)) - start
  if drag.length() < shortest_throw { return aim.dropped(@settings.weight, start) }
  aim.thrown(@settings.weight, start, drag)
}

// The change to the plan that letting go would ask for.
pub fn World.held_change(self) -> Change? {
  match @grip {
    :placing(from) => {
      place = @camera.to_tank(try @end_of_press(from))
      :place(Site { middle: plan.nearest_middle(place.x), span: @draft.span })
    }
    :moving(turn, from) => {
      pixel = try @end_of_press(from)
      dragged = if (pixel.x - from.x).abs() < shortest_move { 0.0 } else { pixel.x - from.x }
      start = F64(@draft.plan.sites[turn].middle)
      :move(turn, plan.nearest_middle(start + dragged / @camera.scale()))
    }
    else => none
  }
}

pub fn World.release(edit self) {
  @end_stroke()
  if @held_stone() is some(stone) { @throw_own(stone) }
  if @held_change() is some(change) { @change_plan(change) }
  @drop_press()
}

// A stroke pours its layers as it goes, and only becomes a step here.
pub fn World.end_stroke(edit self) {
  claim @changes_only(:painting, old self) and identical(@own_work(), old @own_work())

  if @mode() != :painting or @grip is not :painting(_) { return }
  @grip = :open
  if @before_press.take() is some(before) { @record_stroke(before.layers) }
}

// The pointer has gone, so any press is canceled.
pub fn World.leave(edit self) {
  if @before_press.take() is some(before) {
    if @grip is :painting(_) { @repaint(before.layers) }
    if before.traced is some(it) { @trace(it) } else { @stop_tracing() }
  }

  (@pointer, @grip) = (none, :open)
}

// Ends a press without acting on it or taking anything back.
fn World.drop_press(edit self) { (@grip, @before_press) = (:open, none) }
