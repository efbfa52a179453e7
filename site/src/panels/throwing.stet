// The buttons for throwing stones.
import ../film { Pace }
import ../session { send }
import ../stone { Weight }

pub view Throwing() {
  <div class="segmented" role="group" aria-label="Stone">
    for weight in Weight.all {
      <button
        aria-pressed={session.shown.settings.weight == weight}
        on.click={send(:choose_weight(weight))}
      >
        {weight.label}
      </button>
    }
  </div>
  <div class="segmented" role="group" aria-label="Speed">
    for pace in Pace.all {
      <button
        aria-pressed={session.shown.settings.pace == pace}
        on.click={send(:choose_pace(pace))}
      >
        {pace.label}
      </button>
    }
  </div>
}
