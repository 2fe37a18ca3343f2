import test_tabs { css, open_tab }

with test_tabs

test "the page opens on a village that's already strung" {
  tab = open_tab("/")
  expect tab.count(css(".house")) == 18 and tab.count(css(".chimney")) == 2
  expect tab.texts(css(".note text")).join(", ")
    == "8 · B3, 20 · G2, 6 · E4, 18 · A2, 3 · E5, 16 · B2, 15 · C3, 3 · E5, 9 · A3, 5 · G4"
}
