import test_tabs
import ./player { Silence, choose, lengths, open_six }
import ./sound/speaker { Speaker }

with test_tabs, Speaker = Silence {}

const six = "The knoll, 2 houses, 1 note"

test "browsing the menu sets the player's village aside, and pushes nothing out" {
  set_time_limit(120s)
  tab = open_six()
  tab.click("Villages")
  expect not tab.is_visible("Earlier villages")
  tab.press("escape")
  for item in ["Start from Long Stair", "Start from Bellwether Knoll", "Start on a bare saddle"] {
    choose(tab, item)
  }

  tab.reload()
  tab.click("Villages")
  expect tab.is_visible("Earlier villages")
  tab.click(six)
  tab.reload()
  expect lengths(tab) == "6"
}
