// Runs the world. Views send it commands, and show its readout.
import browser
import gpu
import graphics
import router
import storage
import ./commands { Command }
import ./demo { Demo }
import ./draw/scene
import ./layers { Layers }
import ./readout { Readout }
import ./world { World }

pub var has_gpu: Bool? = none
pub var shown = Readout {}
var waiting: List<Command> = []

// The layers that a person last chose in this browser. The slot's own notice would cover buttons.
live kept = storage.slot("layers", Layers.of(:rainbow), shows_notice: false)
pub live is_keeping_refused = @kept.has_failed

pub fn send(command: Command) {
  if @has_gpu == true { @waiting.push(command) }
}

// A link may be put into a tab that's open, even if it's the address already, which `router.url`
// wouldn't show. Unlike a press, it waits until there's a GPU.
task follow_link {
  loop {
    if link_code() is some(code) { @waiting.push(:open_link(code)) }
    await Window.wait_for(["popstate"])
  }
}

fn link_code() -> Text? {
  code = try Window.address().cut('#').1
  if code.is_empty() { none } else { code }
}

// The address stops being a link once the round on show isn't that link's.
pub fn next_round() {
  send(:next_round)
  if link_code() is not none { router.replace("/") }
}

// A browser may take its GPU away, as after a long sleep, and then have none for a while.
task find_gpu {
  loop {
    @has_gpu = await gpu.start()
    if @has_gpu == true {
      await gpu.lost()
      @has_gpu = none
    }

    await sleep(2s)
  }
}

// The world is a local, since moving its grains took twice as long in a var.
pub fn play(canvas: HTMLCanvasElement) {
  var world = World(Random.below(1_000_000_000), layers: @kept.value)

  // Nobody asked for this run of the demo, so it isn't a step to undo.
  world.demo = Demo {}
  var last_frame = await Window.next_frame()
  loop {
    now = await Window.next_frame()

    // A hidden tab gets no frames, and a slow computer few, so the gap is limited.
    seconds = min(now - replace(edit last_frame, now), 50.0) / 1000.0
    world.camera.resize(F64(canvas.client_width), F64(canvas.client_height))
    for command in replace(edit @waiting, []) { commands.obey(edit world, command) }
    if world.take_chosen() is some(layers) { @kept.set(layers) }
    if @has_gpu != true {
      // Nothing is sent while there's no picture, so the end of a press would never be heard.
      commands.obey(edit world, :leave)
      continue
    }

    graphics.resize_to_display(canvas)
    world.advance(seconds)
    scene.draw(world, canvas)
    @shown = Readout.of(world)
  }
}
