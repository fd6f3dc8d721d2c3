// Copies a crowd's address.
import browser
import icons { Icon }
import router
import ./editing
import ./modal { Modal }

// Whether to say that the link has been copied.
pub var is_copied = false

// The address that the browser wouldn't copy.
var refused: Text? = none

// What's said of a link mustn't outlast its crowd.
task follow_crowd {
  restart on router.url, editing.draft

  copy_link.stop()
  @is_copied = false
  @refused = none
}

action copy_link(query: Text) {
  restart if running

  @is_copied = false
  editing.drop_refusal()
  address = "{window.origin}{window.location.pathname}{query}"
  if await Clipboard.write(address) { @is_copied = true } else { @refused = address }
}

pub view CopyLink(query: Href, ...button) {
  <button on.click={copy_link("{query}")} ...><Icon name={icons.link}/>"Copy link"</button>
}

// It's drawn apart from its button, so that tabbing in it doesn't count as tabbing to that.
pub view CopyByHand() {
  if @refused is some(address) {
    <Modal
      title="Copy the link"
      class="by-hand"
      aria-label="Copy the link"
      on.close={@refused = none}
    >
      <label>
        "The browser wouldn’t copy it, so here it is to copy by hand."
        <textarea readonly autofocus value={address} on.mount={element.select()}></textarea>
      </label>
    </Modal>
  }
}
