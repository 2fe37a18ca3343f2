#!/usr/bin/env python3
"""Fills Chromium's real storage, which then takes a village in another's place, but no new list."""
import sys
import unittest

sys.dont_write_bytecode = True
from support.browser_test import BrowserTest

FILL = """
    for (let size = 1 << 23, filler = ""; size >= 1; size /= 2) {
      try { localStorage.filler = filler + "x".repeat(size); filler = localStorage.filler } catch {}
    }
"""


def build(tab):
    """Raises a roof one plot further to the right than the last."""
    for key in ("ArrowRight", "Enter"):
        event = f"new KeyboardEvent('keydown', {{ key: '{key}', bubbles: true }})"
        tab.run(f"document.getElementById('village').dispatchEvent({event})")
        tab.wait(0)


class Quota(BrowserTest):
    def test_a_village_that_cannot_be_set_aside_gets_a_notice_and_undo_keeps_it(self):
        tab = self.open_tab()
        tab.choose("Start on a bare knoll")
        build(tab)
        mine = tab.kept()
        tab.run(FILL)
        tab.choose("Start from Long Stair")
        self.assertIn("slope-", tab.kept())
        [notice] = tab.notices()
        self.assertIn("the one that you left isn’t being kept", notice)
        tab.click("OK")
        for _ in range(3):
            before = tab.kept()
            build(tab)
            self.assertNotEqual(tab.kept(), before)
        tab.wait(1)
        self.assertEqual(tab.notices(), [])
        for _ in range(4):
            tab.click("Undo")
        self.assertEqual(tab.kept(), mine)

    def test_browsing_the_menu_needs_no_room_for_a_list(self):
        tab = self.open_tab()
        tab.choose("Start on a bare knoll")
        tab.run("delete localStorage.earlier")
        tab.run(FILL)
        tab.choose("Start from Long Stair")
        self.assertIn("slope-", tab.kept())
        self.assertEqual(tab.notices(), [])


if __name__ == "__main__":
    unittest.main()
