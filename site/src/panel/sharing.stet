// The button that copies a homemade crumb's link.
import browser
import icons { Icon }
import widgets/dialog
import widgets/toasts

// The clipboard is behind a port so that a test can have it refuse.
pub port Copier {
  write(text: Str) within 10s -> copied | refused
}

pub data BrowserCopier {}

pub BrowserCopier is Copier {
  fn write(self, text: Str) -> Copier.write {
    if await Clipboard.write(text) { :copied } else { :refused }
  }
}

pub view CopyLink(link: Str) {
  // This is the address, while it's on show for copying by hand.
  var shown: Text? = none

  action copy_link() {
    skip if running

    address = "{window.location.origin}{window.location.pathname}?crumb={link}"
    if await Copier.write(address) is :copied {
      toasts.show("Link copied. Send it to a friend!", kind: :success)
    } else {
      @shown = address
    }
  }

  <button class="small" on.click={copy_link()}><Icon name={icons.link}/>"Copy link"</button>
  if @shown is some(address) {
    <dialog.Dialog class="by-hand" aria-label="Copy the link" on.close={@shown = none}>
      <label>
        "This browser wouldn't copy the link, so here it is to copy by hand."
        <textarea readonly autofocus value={address} on.mount={element.select()}></textarea>
      </label>
      <button on.click={@shown = none}>"Done"</button>
    </dialog.Dialog>
  }
}
