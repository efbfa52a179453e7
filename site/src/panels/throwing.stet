// The buttons for throwing stones.
import icons { Icon }
import ../film { Pace }
import ../session { send }
import ../stone { Weight }
import ./undo { Undo }

pub view Throwing() {
  <div class="segmented" role="group" aria-label="Stone">
    for weight in Weight.all {
      <button
        aria-pressed={session.shown.settings.weight == weight}
        on.click={send(:choose_weight(weight))}
      >
        {weight.label}
      </button>
    }
  </div>
  <div class="segmented" role="group" aria-label="Speed">
    for pace in Pace.all {
      <button
        aria-pressed={session.shown.settings.pace == pace}
        on.click={send(:choose_pace(pace))}
      >
        {pace.label}
      </button>
    }
  </div>
  <div class="actions">
    <button
      class="ghost"
      disabled={not session.shown.can_replay}
      data-tip="Watch the last stone again, slowly"
      on.click={send(:replay)}
    >
      <Icon name={icons.rewind}/>"Replay"
    </button>
    <Undo/>
    <button
      class="ghost"
      disabled={not session.shown.has_stones}
      data-tip="Send every grain home"
      on.click={send(:smooth)}
    >
      <Icon name={icons.layers}/>"Smooth"
    </button>
    <button
      class="ghost"
      aria-pressed={session.shown.is_demonstrating}
      data-tip="Let the page throw"
      on.click={send(:demonstrate(not session.shown.is_demonstrating))}
    >
      <Icon name={icons.sparkles}/>"Demo"
    </button>
  </div>
}
