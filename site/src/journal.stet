// Every trip that a grain has finished. An impact adds tens of thousands, so they're kept as lists
// of small numbers, and their paths are worked out again when someone asks.
import ./grain { Grain }
import ./motion { Trip }

pub type Journal {
  grains: List<u32> = [],
  impacts: List<u16> = [],
  columns: List<u16> = [],
  rows: List<u16> = [],
  first_ticks: List<u16> = [],
  ticks: List<u16> = [],
}

pub fn Journal.new() -> Journal { Journal {} }

pub fn Journal.add(edit self, grain: Grain, trip: Trip) {
  @grains.push(u32(grain))
  @impacts.push(u16(trip.impact))
  @columns.push(u16(trip.column))
  @rows.push(u16(trip.row))
  @first_ticks.push(u16(trip.first_tick))
  @ticks.push(u16(trip.ticks))
}

// A grain's trips, from the first to the latest.
pub fn Journal.trips_of(self, grain: Grain) -> List<Trip> {
  var trips = List<Trip>()
  for at, traveler in @grains {
    if traveler != grain { continue }
    trips.push(Trip {
      impact: @impacts[at],
      column: @columns[at],
      row: @rows[at],
      first_tick: @first_ticks[at],
      ticks: @ticks[at],
    })
  }

  trips
}
