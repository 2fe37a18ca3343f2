// Reading what the page shows.
import test_tabs { BrowserTab, css }

// The caption and a notice both say this.
pub const no_room = "There's no room here for a cottage under the chimney."

// The lengths that are written on the notes that match, as in "8 20".
pub fn lengths(tab: BrowserTab, selector: Str = ".note:not(.planned)") -> Text {
  tab.texts(css("{selector} .name")).map(label => Text(label.cut(' ').0)).join(" ")
}

pub fn houses(tab: BrowserTab) -> Int { tab.count(css(".house")) }
pub fn bars(tab: BrowserTab) -> List<Text> { tab.texts(css(".bar")) }
pub fn caption(tab: BrowserTab) -> Text { tab.texts(css(".caption")).join("") }

// The newest is first. A toast's text ends with its buttons, from OK on, so those are cut off.
pub fn notices(tab: BrowserTab) -> List<Text> {
  tab.texts(css("[data-kind]")).map(text => Text(text.cut_text(" OK").0))
}

pub fn notice(tab: BrowserTab) -> Text { notices(tab).first() else "" }
