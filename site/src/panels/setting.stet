// The buttons for setting a challenge.
import icons { Icon }
import ../draft { Adjustment }
import ../plan { Span }
import ../pockets
import ../readout { Sketch }
import ../session { send }
import ./answers { Answers }
import ./undo { Undo }

pub view Setting() {
  live is_trying = session.shown.trial is not none

  if session.shown.sketch is some(sketch) { <Planning sketch={sketch}/> }
  if session.shown.trial is some(tried) { <Answers trial={tried}/> }

  // It's one button, so that it keeps the keyboard's focus.
  <button
    class.primary={not @is_trying}
    disabled={session.shown.sketch?.can_try == false}
    on.click={send(if @is_trying { :edit_plan } else { :try_plan })}
  >
    if @is_trying { "Edit" } else { "Try it" }
  </button>
}

// Every button is always there, or placing a crater would move the tank.
view Planning(sketch: Sketch) {
  middles = sketch.craters.map(crater => crater.middle).sorted()

  <div class="segmented" role="group" aria-label="Size">
    for span in Span.all {
      <button
        aria-pressed={sketch.span == span}
        data-tip="A radius of {span.radius} mm"
        on.click={send(:choose_span(span))}
      >
        {span.label}
      </button>
    }
  </div>
  <div class="segmented" role="group" aria-label="Chosen crater">
    for place, letter in pockets.letters key place {
      <button
        aria-label="Choose crater {letter}"
        aria-pressed={place < middles.size and middles[place] == sketch.chosen}
        disabled={place >= middles.size}
        on.click={send(:choose_crater(middles[place]))}
      >
        {letter}
      </button>
    }
  </div>
  <div class="actions" role="group" aria-label="Change the chosen crater">
    <Adjust to={:left} sketch={sketch} aria-label="Move left" data-tip="Move it 10 mm left">
      <Icon name={icons.arrow_left}/>
    </Adjust>
    <Adjust to={:right} sketch={sketch} aria-label="Move right" data-tip="Move it 10 mm right">
      <Icon name={icons.arrow_right}/>
    </Adjust>
    <Adjust to={:earlier} sketch={sketch}>"Earlier"</Adjust>
    <Adjust to={:later} sketch={sketch}>"Later"</Adjust>
    <Adjust to={:remove} sketch={sketch}>"Remove"</Adjust>
    <Undo/>
  </div>
}

view Adjust(to: Adjustment, sketch: Sketch, children: view(), ...button) {
  <button class="ghost" disabled={not sketch.adjustments.has(to)} on.click={send(:adjust(to))} ...>
    children()
  </button>
}
