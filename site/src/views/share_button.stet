// Copies a link that has the whole design in it.
import browser
import icons { Icon }
import widgets/toasts
import ../rules/design { Design }

action copy_link(design: Design) {
  skip if running

  if await Clipboard.write("{window.origin}{window.location.pathname}?herd={design.code()}") {
    toasts.show("A link to this herd is on your clipboard.", kind: :success)
  } else {
    toasts.show("This browser wouldn't copy the link.", kind: :error)
  }
}

pub view ShareButton(design: Design) {
  <button class="ghost" on.click={copy_link(design)}><Icon name={icons.link}/> "Copy link"</button>
}
