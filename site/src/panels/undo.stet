import icons { Icon }
import ../session { send }

// Takes back the latest step in the tab that's open.
pub view Undo() {
  <button class="ghost" disabled={not session.shown.can_undo} on.click={send(:undo)}>
    <Icon name={icons.undo_2}/>"Undo"
  </button>
}
