// The count of the grains, in all and by color.
import ../pigment { Pigment }
import ../session
import ./swatch { Swatch }

pub view Tally() {
  live counted = session.shown.tally

  <div class="tally">
    <div class="colors" role="group" aria-label="Follow a color">
      for line in session.shown.stock {
        is_lit = session.shown.spotlight == line.pigment
        <button
          class="ghost small"
          aria-pressed={is_lit}
          data-tip="See where the {line.pigment.name} went"
          on.click={session.send(:spotlight(if is_lit { none } else { line.pigment }))}
        >
          <Swatch pigment={line.pigment}/>
          "{line.pigment.label} {line.grains.with_commas()}"
        </button>
      }

      // These keep room for the colors that the bed doesn't have.
      for _ in session.shown.stock.size..Pigment.all.size { <span></span> }
    </div>
    <p class="total">
      "{@counted.resting.with_commas()} at rest + {@counted.moving.with_commas()} moving = "
      <strong>"{(@counted.resting + @counted.moving).with_commas()} grains"</strong>
    </p>
  </div>
}
