// The little that the page's text and buttons need to know of the world.
import ./bed { Stock, Tally }
import ./camera { Camera }
import ./captions { Caption }
import ./challenge { Challenge }
import ./grain { grain_count }
import ./world { Settings, World }

pub data Readout {
  settings: Settings = Settings {},
  tally: Tally = Tally { resting: grain_count, moving: 0 },
  stock: List<Stock> = [],
  camera: Camera = Camera(),
  challenge: Challenge? = none,
  is_demonstrating: Bool = false,
  has_stones: Bool = false,
  can_undo: Bool = false,
  hint: Text = "",
  caption: Caption? = none,
}

pub fn Readout.of(world: World) -> Readout {
  Readout {
    settings: world.settings,
    tally: world.tank.bed.tally(),
    stock: world.stock,
    camera: world.camera,
    challenge: world.challenge,
    is_demonstrating: world.demo is not none,
    has_stones: not world.film.after.stones.is_empty(),
    can_undo: world.last_throw is not none,
    hint: captions.hint(world),
    caption: captions.for_world(world),
  }
}
