// The earlier villages, which every tab shares.
import storage
import ../rules/earlier { Earlier, is_handmade }
import ../rules/village { Village }
import ./plain_text

// It isn't stored as JSON, where one damaged entry would make them all unreadable.
live saved = storage.slot(
  "earlier",
  Text(""),
  from_text: plain_text.decode,
  to_text: plain_text.encode,
  shows_notice: false,
)

pub live villages = Earlier.parse(@saved.value).villages
pub live has_failed = @saved.has_failed

pub fn put(village: Village, picked: Village?) {
  // Even a write that changes nothing can be refused, and the player would be warned for no reason.
  if not is_handmade(village) { return }

  @saved.change(text => {
    var list = Earlier.parse(text)
    list.set_aside(village, picked)
    text = list.write()
  })
}

// Tries again to store a list that the browser refused.
pub fn retry() {
  if @has_failed {
    @saved.change(_ => {})
  }
}
