// How grains and stones move through the air. Time is counted in ticks, 60 to a second, and gravity
// is weak, so that an impact plays like a slow-motion film.
import ./grain { Column, tank_width }
import ./places { Point, point }

pub const gravity = 0.05

// How much of its speed something keeps when it bounces off the glass.
const wall_bounce = 0.75

// An impact's flow carries sand while it's `flowing`, and may fling it out to go `flying`. Sand
// that comes down on ground that's still moving is `riding`, and isn't flung again.
pub type Phase = flowing | flying | riding

// One impact took a grain from this cell, and steered it for this many ticks. `first_tick` counts
// from the strike, and is 0 unless the grain fell into the flow from the air.
pub data Trip {
  impact: Int = 0,
  column: Int = 0,
  row: Int = 0,
  first_tick: Int = 0,
  ticks: Int = 0,
}

// Where something is, and how far it moves in a tick.
pub data Motion {
  x: F64,
  y: F64,
  vx: F64 = 0.0,
  vy: F64 = 0.0,
  phase: Phase = :flowing,
  trip: Trip = Trip {},
}

pub fn Motion.setting_out(trip: Trip) -> Motion {
  Motion {
    x: F64(trip.column) + 0.5,
    y: F64(trip.row) + 0.5,
    phase: if trip.first_tick == 0 { :flowing } else { :riding },
    trip: Trip { ..trip, ticks: 0 },
  }
}

pub fn Motion.place(self) -> Point { point(@x, @y) }

// Whether it has been flung, or is a whole grain's width from where its trip began.
pub fn Motion.has_strayed(self) -> Bool {
  (across, up) = (@x - F64(@trip.column) - 0.5, @y - F64(@trip.row) - 0.5)
  @phase == :flying or across * across + up * up >= 1.0
}

pub fn column_at(x: F64) -> Column { x.to_int_clamped(0, tank_width - 1) }

pub fn Motion.column(self) -> Column { column_at(@x) }

pub fn Motion.fall(edit self) {
  @vy -= gravity
  @x += @vx
  @y += @vy
  if @x < 0.0 or @x > tank_width {
    @x = @x.clamp(0.0, tank_width)
    @vx *= -wall_bounce
  }
}

pub fn Motion.has_fallen_to(self, height: F64) -> Bool {
  @phase == :flying and @vy <= 0.0 and @y < height
}
