// Reading and writing the browser's storage, where each village is written as it is in a link.
import test_tabs { BrowserTab }
import ./villages { six_plots }

// The village that a reload would show.
pub fn kept(tab: BrowserTab) -> Text { (tab.stored(:local, "village") else "").replace("\"", "") }

// The earlier villages, with the latest first.
pub fn listed(tab: BrowserTab) -> List<Text> {
  (tab.stored(:local, "earlier") else "").lines().map(line => Text(line))
}

pub fn is_still_six(tab: BrowserTab) -> Bool {
  kept(tab) == "knoll-{six_plots}" and listed(tab).is_empty()
}

// Stores a village as another tab would. A tab that's frozen doesn't hear of it.
pub fn keep_elsewhere(tab: BrowserTab, village: Str, is_heard: Bool = true) {
  tab.store(:local, "village", "\"{village}\"", is_heard: is_heard)
}
