// What you can do with the made street that you're playing.
import browser
import icons { Icon }
import widgets/dialog { Dialog }
import widgets/toasts
import ./dialog_header { DialogHeader }
import ./link
import ./my_streets
import ./trial { Playable }
import ./words

// A test's browser always copies, so a test of one that won't has to stand in for this.
pub port Copier {
  copy_text(text: Str) within 10m -> copied | refused
}

pub data BrowserCopier {}

pub BrowserCopier is Copier {
  fn copy_text(self, text: Str) -> Copier.copy_text {
    if await Clipboard.write(text) { :copied } else { :refused }
  }
}

pub view Sharing(playable: Playable) {
  // The address, if the browser wouldn't copy it.
  var uncopied: Text? = none

  action copy_link() {
    skip if running

    address = "{window.origin}{link.address(playable.design)}"
    if await Copier.copy_text(address) is :copied {
      toasts.show("Link copied.", kind: :success)
    } else {
      @uncopied = address
    }
  }

  <div class="sharing">
    if not my_streets.has(playable.design) {
      <button class="small" on.click={keep(playable)}>
        <Icon name={icons.bookmark}/>"Keep this street"
      </button>
    }
    <button class="small" on.click={copy_link()}><Icon name={icons.link}/>"Copy link"</button>
  </div>
  if @uncopied is some(address) { <Address address={address} on.close={@uncopied = none}/> }
}

view Address(address: Str, on.close) {
  <Dialog aria-label="This street's link" on.close={on.close()}>
    <DialogHeader title="This street's link" on.close={on.close()}/>
    <p>"This browser wouldn't copy it, so copy it from here."</p>
    <textarea aria-label="Link" readonly autofocus value={address}></textarea>
  </Dialog>
}

fn keep(playable: Playable) {
  my_streets.save(playable) catch failure {
    return toasts.show(words.not_saved(failure), kind: :error, duration: 15s)
  }

  toasts.show("It's in My streets now.", kind: :success)
}
