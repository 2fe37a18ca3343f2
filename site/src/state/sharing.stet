// A link holds a whole village after its #, so sharing one needs no server.
import browser
import router
import ../rules/postcard
import ./notices
import ./town

// A link may hold just the village that the player has.
live shows_own = town.village == town.showing.mine

pub fn copy_link() {
  address = window.location.href
  copy_to_clipboard(postcard.link_to(town.village, address))
}

action copy_to_clipboard(link: Text) {
  skip if running

  if await Clipboard.write(link) {
    notices.show("Copied a link to this village.", kind: :success)
  } else {
    notices.show("This browser wouldn’t copy the link.", kind: :error)
  }
}

action announce_shared() {
  restart if running

  text = "This is a shared village. Building here sets yours aside, and Undo goes back."
  await race(() => await notices.show_for(10s, text), () => { await until @shows_own })
}

task open_link {
  restart on router.fragment()

  if router.fragment().is_empty() { return }
  if postcard.parse(router.fragment()) is some(village) {
    town.visit(village)
    if @shows_own { notices.show("That link holds your own village.") } else { announce_shared() }
  } else {
    notices.show("That link doesn’t hold a village.", kind: :error)
  }

  // Otherwise a reload would hide whatever has been built since.
  router.replace("#")
}
