// The page: it passes input to the world, moves it on, and draws it on each frame.
import browser
import gpu
import graphics
import ./draw/scene
import ./places { Point }
import ./world { World }

var has_gpu: Bool? = none
var taps: List<Point> = []

// A browser may take its GPU away, as after a long sleep, and then have none for a while.
task find_gpu {
  loop {
    @has_gpu = await gpu.start()
    if @has_gpu == true {
      await gpu.lost()
      @has_gpu = none
    }

    await sleep(2s)
  }
}

// The world is a local, since a var would keep a copy of each grain that moves, to undo a panic.
fn play(canvas: HTMLCanvasElement) {
  var world = World(), last_frame = await Window.next_frame()
  loop {
    now = await Window.next_frame()

    // A hidden tab gets no frames, and a slow computer few, so the gap is limited.
    seconds = min(now - replace(edit last_frame, now), 50.0) / 1000.0
    if @has_gpu != true { continue }

    graphics.resize_to_display(canvas)
    world.camera.resize(F64(canvas.client_width), F64(canvas.client_height))
    for tap in replace(edit @taps, []) { world.drop_at(tap) }
    world.advance(seconds)
    scene.draw(world, canvas)
  }
}

view Page() {
  <main class="dark">
    <div class="stage">
      <canvas
        role="img"
        aria-label="A glass tank of layered sand, seen from the side."
        on.mount={await play(element)}
        on.pointerdown={@taps.push(Point { x: event.x, y: event.y })}
      ></canvas>
      if @has_gpu == false {
        <p class="notice" role="alert">"This page needs a browser with WebGPU."</p>
      }
    </div>
  </main>
}
