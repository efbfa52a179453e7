// The little that the page's text and buttons need to know of the world.
import ./bed { Tally }
import ./grain { grain_count }
import ./world { Settings, World }

pub data Readout {
  settings: Settings = Settings {},
  tally: Tally = Tally { resting: grain_count, moving: 0 },
}

pub fn Readout.of(world: World) -> Readout {
  Readout { settings: world.settings, tally: world.tank.bed.tally() }
}
