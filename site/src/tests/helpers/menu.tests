// Using the Villages menu.
import test_tabs { BrowserTab, css }

pub fn choose(tab: BrowserTab, item: Str) {
  tab.click("Villages")
  tab.click(item)
}

// Returns the link in the form that `visit` takes.
pub fn copied_link(tab: BrowserTab) -> Text {
  choose(tab, "Copy a link to this village")
  (page, fragment) = (tab.copied() else panic("nothing was copied")).cut('#')
  expect page.starts_with("http")
  "/#{fragment else panic("the link has no village")}"
}

// What the menu lists under its heading.
pub fn earlier_villages(tab: BrowserTab) -> List<Text> {
  tab.click("Villages")
  items = tab.texts(css("[role=menu] [role=group] [role=menuitem]"))
  expect tab.is_visible("Earlier villages") != items.is_empty()
  tab.press("escape")
  items
}

// The top one is at place 0.
pub fn pick_earlier(tab: BrowserTab, place: Int) {
  choose(tab, css("[role=menu] [role=group] [role=menuitem]:nth-of-type({place + 1})"))
}
