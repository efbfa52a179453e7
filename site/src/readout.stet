// The little that the page's text and buttons need to know of the world.
import ./bed { Stock, Tally }
import ./captions { Caption }
import ./grain { bed_depth, grain_count }
import ./places { Point, point }
import ./world { Settings, World }

// Words to show at a pixel of the window.
pub data Label { key text: Text, at: Point }

pub data Readout {
  settings: Settings = Settings {},
  tally: Tally = Tally { resting: grain_count, moving: 0 },
  stock: List<Stock> = [],
  has_stones: Bool = false,
  can_undo: Bool = false,
  hint: Text = "",
  caption: Caption? = none,
  ruler: List<Label> = [],
}

pub fn Readout.of(world: World) -> Readout {
  Readout {
    settings: world.settings,
    tally: world.tank.bed.tally(),
    stock: world.stock,
    has_stones: not world.film.after.stones.is_empty(),
    can_undo: world.last_throw is not none,
    hint: captions.hint(world),
    caption: captions.for_world(world),
    ruler: [0, 50, 100].map(depth => ruler_label(depth, world)),
  }
}

fn ruler_label(depth: Int, world: World) -> Label {
  Label { text: "{depth}", at: world.camera.to_window(point(-18.0, F64(bed_depth - depth))) }
}
