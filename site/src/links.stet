// Links, which have a whole design in their address.
import browser
import router
import widgets/toasts
import ./rules/design { Design }

pub action copy_link(design: Design) {
  skip if running

  if await Clipboard.write("{window.origin}{window.location.pathname}?herd={design.code()}") {
    toasts.show("A link to this herd is on your clipboard.", kind: :success)
  } else {
    toasts.show("This browser wouldn't copy the link.", kind: :error)
  }
}

// Returns the design in the page's address, if there is one. A damaged one gets a notice.
pub fn read_address() -> Design? {
  linked = Design.from_code(try router.query("herd"))
  if linked is none {
    toasts.show("That link is damaged, so its herd can't be shown.", kind: :error)
  }

  linked
}

pub fn clear_address() {
  if router.query("herd") is not none { router.replace("/") }
}
