// A link holds a whole village after its #, so sharing one needs no server.
import browser
import router
import ../rules/postcard
import ./notices
import ./town

pub fn copy_link() {
  address = window.location.href
  copy_to_clipboard(postcard.link_to(town.village, address))
}

action copy_to_clipboard(link: Text) {
  skip if running

  if await Clipboard.write(link) {
    notices.show("Copied a link to this village.", kind: :success)
  } else {
    notices.show("This browser wouldn’t copy the link.", kind: :error)
  }
}

task open_link {
  restart on router.fragment()

  if router.fragment().is_empty() { return }
  if postcard.parse(router.fragment()) is some(village) {
    town.visit(village)
    if town.showing.is_shared {
      notices.show(
        "This is a shared village. Building here sets yours aside, and Undo goes back.",
        duration: 10s,
      )
    } else {
      notices.show("That link holds your own village.")
    }
  } else {
    notices.show("That link doesn’t hold a village.", kind: :error)
  }

  // Otherwise a reload would hide whatever has been built since.
  router.replace("#")
}
