#!/usr/bin/env python3
"""Fills Chromium's real storage, which then takes a village in another's place, but no new list."""
import sys
import unittest

sys.dont_write_bytecode = True
from support.listening import Listening

FILL = """
    for (let size = 1 << 23, filler = ""; size >= 1; size /= 2) {
      try { localStorage.filler = filler + "x".repeat(size); filler = localStorage.filler } catch {}
    }
"""


def choose(player, item):
    player.click("Villages")
    player.click(item)


def build(player):
    """Raises a roof one plot further to the right than the last."""
    for key in ("ArrowRight", "Enter"):
        event = f"new KeyboardEvent('keydown', {{ key: '{key}', bubbles: true }})"
        player.run(f"document.getElementById('village').dispatchEvent({event})")
        player.wait(0)


def notices(player):
    return player.run("[...document.querySelectorAll('[data-kind]')].map(it => it.textContent)")


def kept(player):
    return player.run("localStorage.village")


class Quota(Listening):
    def test_a_village_that_cannot_be_set_aside_gets_a_notice_and_undo_keeps_it(self):
        player = self.open(1)
        choose(player, "Start on a bare knoll")
        build(player)
        mine = kept(player)
        player.run(FILL)
        choose(player, "Start from Long Stair")
        self.assertIn("slope-", kept(player))
        [notice] = notices(player)
        self.assertIn("the one that you left isn’t being kept", notice)
        player.click("OK")
        for _ in range(3):
            before = kept(player)
            build(player)
            self.assertNotEqual(kept(player), before)
        player.wait(1)
        self.assertEqual(notices(player), [])
        for _ in range(4):
            player.click("Undo")
        self.assertEqual(kept(player), mine)

    def test_browsing_the_menu_needs_no_room_for_a_list(self):
        player = self.open(1)
        choose(player, "Start on a bare knoll")
        player.run("delete localStorage.earlier")
        player.run(FILL)
        choose(player, "Start from Long Stair")
        self.assertIn("slope-", kept(player))
        self.assertEqual(notices(player), [])


if __name__ == "__main__":
    unittest.main()
