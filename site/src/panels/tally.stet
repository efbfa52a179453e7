// The count of the grains.
import ../session

pub view Tally() {
  live counted = session.shown.tally

  <div class="tally">
    <p class="total">
      "{@counted.resting.with_commas()} at rest + {@counted.moving.with_commas()} moving = "
      <strong>"{(@counted.resting + @counted.moving).with_commas()} grains"</strong>
    </p>
  </div>
}
