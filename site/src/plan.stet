// The craters that a teacher sets for a challenge, and the changes that can be made to them.
import ./evidence { Crater }
import ./grain { Column, tank_width }
import ./pockets
import ./lineup { Lineup }

pub table Span | label: Str | radius: Column {
  small        | "Small"    | 45
  medium       | "Medium"   | 60
  large        | "Large"    | 75
}

// A crater's middle is a multiple of this many millimeters.
pub const grid = 10

// Where a stone is to fall. It may be outside the tank, until a plan has accepted it.
pub data Site { middle: Int, span: Span }

pub table Refusal | reason: Str {
  sixth_crater    | "There can't be six craters."
  past_wall       | "A rim would pass the wall."
  rims_meet       | "Two rims would touch or cross."
}

// The sites are listed in the order that their stones fall.
pub type Plan { pub readonly sites: List<Site> = [] }
  claim is_allowed(@sites)

pub spec fn is_allowed(sites: [Site]) -> Bool {
  sites.size <= 5 and every turn, one in sites {
    one.span.radius <= one.middle <= 640 - one.span.radius and every other_turn, other in sites {
      turn == other_turn or (one.middle - other.middle).abs() > one.span.radius + other.span.radius
    }
  }
}

pub fn Plan.new() -> Plan { Plan {} }

// Turns count from 0. A `swap` is of that turn's stone and the next.
pub type Change = place(Site) | move(turn: Size, to: Int) | remove(turn: Size) | swap(turn: Size)

pub fn nearest_middle(x: F64) -> Int {
  (x / grid).round().to_int_clamped(-tank_width, tank_width) * grid
}

// The plan as it would be after a change. One that names a turn with no stone changes nothing.
pub fn Plan.after(self, change: Change) -> Plan {
  claim succeeds == is_allowed(changed(@sites, change))
  claim if succeeds { result.sites == changed(@sites, change) }

  sites = changed(@sites, change)
  if sites.size > 5 { fail Refusal.sixth_crater }
  if not sites.all(site => site.is_in_tank()) { fail Refusal.past_wall }
  for later, site in sites {
    if sites[..later].any(other => other.meets(site)) { fail Refusal.rims_meet }
  }

  Plan { sites }
}

fn changed(take sites: List<Site>, change: Change) -> List<Site> {
  match change {
    :place(site) => sites.push(site)
    :move(turn, to) => if turn < sites.size { sites[turn].middle = to }
    :remove(turn) => if turn < sites.size { _ = sites.remove(turn) }
    :swap(turn) => if turn + 1 < sites.size { sites.swap(turn, turn + 1) }
  }

  sites
}

fn Site.is_in_tank(self) -> Bool { @span.radius <= @middle <= tank_width - @span.radius }

fn Site.meets(self, other: Site) -> Bool {
  (@middle - other.middle).abs() <= @span.radius + other.span.radius
}

// The turn of the crater whose rims are on either side of a place.
pub fn Plan.turn_at(self, x: F64) -> Size? {
  @sites.find_where(site => (x - F64(site.middle)).abs() <= F64(site.span.radius))
}

// The craters, oldest first. Their colors run from left to right, so they say nothing of age.
pub fn Plan.craters(self) -> List<Crater> {
  claim result.size == @sites.size and every turn, site in @sites {
    result[turn].middle == site.middle and result[turn].radius == site.span.radius
  }

  @sites.map(site => Crater {
    pigment: pockets.colors[@sites.count(other => other.middle < site.middle)],
    middle: site.middle,
    radius: site.span.radius,
  })
}

pub fn Plan.lineup(self) -> Lineup? {
  claim (result is not none) == (@sites.size >= 3)

  Lineup.of(@craters())
}
