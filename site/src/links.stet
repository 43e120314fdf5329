// Shares a design as a link, and opens one that was shared.
import browser
import json
import router
import widgets/toasts
import ./design { Design }
import ./studio

// The design that was here before is one Undo away. The link is then dropped from the address, so
// that a reload doesn't throw away later changes.
task open_link {
  text = router.query("design") else return
  if json.try_decode<Design>(text) is some(design) {
    studio.open(design)
  } else {
    toasts.show("That link doesn't hold a design that this page can read.", kind: :error)
  }

  router.replace("./")
}

pub action copy_link() {
  skip if running

  page = "{window.location.origin}{window.location.pathname}"
  if await Clipboard.write("{page}?design={json.encode(studio.design).percent_encode()}") {
    toasts.show("Copied a link to this design.", kind: :success)
  } else {
    toasts.show("This browser wouldn't copy the link.", kind: :error)
  }
}
