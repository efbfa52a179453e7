// The canvas, and the words that lie over it or above it.
import browser
import extra/gestures
import extra/zoomable/buttons
import ../commands { Command }
import ../places { point }
import ../session { send }
import ./crosshair { Crosshair }
import ./labels { Labels }
import ./swatch { Swatch }

pub view Stage() {
  <div class="stage" class.lettered={session.shown.mode is :challenge | :setting}>
    <div class="picture">
      <Glass/>
      <Crosshair/>
      <Labels/>
      <buttons.Buttons
        can_zoom_in={session.shown.camera.can_zoom_in()}
        can_zoom_out={session.shown.camera.is_zoomed_in()}
        on.zoom={send(:zoom_by(value))}
      />
    </div>
    <Heading/>
    if session.has_gpu == false {
      <p class="notice" role="alert">"This page needs a browser with WebGPU."</p>
    }
  </div>
}

// One finger touches the world. Two fingers, the wheel or the other mouse buttons move the camera.
view Glass() {
  var pointers = gestures.Pointers()
  var is_panning = false

  fn press(event: PointerEvent) {
    @pointers.press(event)
    @is_panning = @pointers.count() > 1 or event.button != 0
    send(if @is_panning { :leave } else { :press(point(event.x, event.y)) })
  }

  fn move(event: PointerEvent) {
    gesture = @pointers.move(event)
    if not @is_panning { return send(:point_at(point(event.x, event.y))) }
    if gesture is some(moved) { send(:move_camera(moved)) }
  }

  fn let_go(event: PointerEvent, command: Command) {
    @pointers.cancel(event)
    if @pointers.count() == 0 { @is_panning = false }
    send(command)
  }

  <canvas
    role="application"
    aria-label="A glass tank of layered sand, seen from the side. The arrows move a crosshair, and Space touches."
    tabindex="0"
    on.mount={await session.play(element)}
    on.pointerdown={press(event)}
    on.pointermove={move(event)}
    on.pointerup={let_go(event, :release)}
    on.pointercancel={let_go(event, :leave)}
    on.pointerleave={if @pointers.count() == 0 { send(:leave) }}
    on.wheel.prevent={send(
      :move_camera(gestures.wheel(event, always_zooms: event.dx.abs() <= event.dy.abs()))
    )}
    on.contextmenu={event.prevent_default()}
    on.keydown={crosshair.key_down(event)}
    on.keyup={crosshair.key_up(event)}
    on.blur={crosshair.cancel()}
  ></canvas>
}

view Heading() {
  <header>
    <hgroup>
      <h1>"Craters in Colored Sand"</h1>
      <p class="hint">{session.shown.hint}</p>
      if session.is_keeping_refused and session.shown.mode == :painting {
        <p role="status">"This browser won't keep your layers after a reload."</p>
      }
      if session.shown.sketch?.refusal is some(refusal) {
        <p class="refusal" role="alert">{refusal.reason}</p>
      }
      if session.shown.is_link_refused {
        <p class="refusal" role="alert">"This link can't be opened. Ask for a new one."</p>
      }
    </hgroup>
    if session.shown.caption is some(caption) {
      <div class="caption">
        <strong><Swatch pigment={caption.pigment}/>{caption.title}</strong>
        <p>{caption.story}</p>
      </div>
    }
  </header>
}
