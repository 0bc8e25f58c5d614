// Copying a crossing's link, and opening one.
import browser
import icons { Icon }
import router
import widgets/dialog
import widgets/toasts
import ../game
import ../rules/link { Shared }
import ../shelf

fn page_address() -> Text { router.url.cut('#').0 }

task open_link {
  run while not shelf.is_loading
  restart on router.fragment()

  text = router.fragment()
  if text.is_empty() { return }

  // If it stayed in the address, a reload would bring back a crossing that had been deleted.
  router.replace(Href.on_this_site(page_address()) else "/")
  custom = link.open(text) catch flaw {
    toasts.show("That link was refused. {flaw.reason()}", kind: :error, duration: 0s)
    return
  }

  id = link.fingerprint(text)
  is_listed = shelf.find(id) is some(kept) and Shared.of(kept) == Shared.of(custom)
  if not is_listed { shelf.add(id, custom) }
  game.open(id)
}

// A link that the browser wouldn't put on the clipboard.
var uncopied: Text? = none

action copy_link() {
  skip if running

  custom = game.own else return
  shared = Shared.of(custom) else {
    toasts.show(custom.why_no_link().reason(), kind: :warning)
    return
  }

  address = "{window.origin}{page_address()}#{link.write(shared)}"
  if await Clipboard.write(address) {
    toasts.show("The link is copied.", kind: :success)
  } else {
    @uncopied = address
  }
}

pub view CopyLink() {
  <button on.click={copy_link()}><Icon name={icons.link}/>"Copy link"</button>
  if @uncopied is some(address) {
    <dialog.Dialog aria-label="Copy the link" on.close={@uncopied = none}>
      <label>
        "This browser wouldn't copy the link, so copy it from here."
        <input readonly value={address}/>
      </label>
      <footer><button class="primary" on.click={@uncopied = none}>"Done"</button></footer>
    </dialog.Dialog>
  }
}
