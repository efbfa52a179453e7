// Hands out a challenge's link.
import browser
import icons { Icon }
import ../copying { Copying }
import ../link { Link }

// A pupil's round has no room to spare, so there the link is only shown if it can't be copied.
pub view Share(link: Link, is_shown: Bool = false) {
  var was_copied: Bool? = none
  live address = "{window.origin}/#{link.code()}"

  action copy_link() {
    restart if running

    @was_copied = none
    @was_copied = await Copying.write(@address) is :copied
  }

  <div class="share">
    if is_shown or @was_copied == false { <input readonly aria-label="Link" value={@address}/> }
    <button class={if is_shown { "primary" } else { "ghost small" }} on.click={copy_link()}>
      <Icon name={if @was_copied == true { icons.check } else { icons.link }}/>"Copy link"
    </button>
    <span role="status" class.sr-only={@was_copied != false}>
      if @was_copied == true { "Copied." }
      if @was_copied == false {
        "This browser won't copy the link. Select it, and copy it by hand."
      }
    </span>
  </div>
}
