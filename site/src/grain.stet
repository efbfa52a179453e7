// A grain is a millimeter across, and that's the unit of every length. x runs right from the
// tank's left wall, and y runs up from its floor.

pub const tank_width = 640
pub const bed_depth = 150
pub const grain_count = tank_width * bed_depth

pub type Column = Int where 0 <= it < tank_width
pub type Depth = Int where 0 <= it < bed_depth

// Grains are numbered by where they were poured, in rows from the floor up. So a grain's number is
// the record of its original position, and it can't have one without the other.
pub type Grain = Int where 0 <= it < grain_count

pub fn poured_at(column: Column, depth: Depth) -> Grain {
  claim home_column(result) == column and home_depth(result) == depth

  (bed_depth - 1 - depth) * tank_width + column
}

pub fn home_column(grain: Grain) -> Column { grain % tank_width }

pub fn home_row(grain: Grain) -> Depth { grain / tank_width }

// How many grains lay over this one when the bed was poured.
pub fn home_depth(grain: Grain) -> Depth { bed_depth - 1 - home_row(grain) }
