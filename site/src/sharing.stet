import browser
import widgets/toasts

// Copies the whole address of one of this site's pages. A site on plain http has no clipboard, so
// there the address is shown.
pub fn copy_address(path: Href) {
  address = "{window.location.origin}{path}"
  if await Clipboard.write(address) {
    toasts.show("The link has been copied.", kind: :success)
  } else {
    toasts.show("Copy this link: {address}", duration: 0s)
  }
}
