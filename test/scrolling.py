#!/usr/bin/env python3
"""Stops real scrolls with a finger. In a page test, nothing glides on after a flick."""
import itertools
import math
import random
import sys
import time
import unittest

sys.dont_write_bytecode = True
from support.browser_test import BrowserTest
from support.villages import LINK, SIX, SLOPE
from support.visitor import Visitor

# Every plot has its roof at height 9, so a tool does the same wherever the picture stops.
TERRACE = "slope-" + "".join(f"{9 - ground:x}0" for ground in SLOPE)


def scroll_to_the_song(visitor):
    visitor.run("scrollTo(0, 400)")
    time.sleep(0.3)


def zoom_in(visitor):
    visitor.call("Emulation.setPageScaleFactor", pageScaleFactor=3)
    time.sleep(0.3)


class Scrolling(BrowserTest):
    def stop(self, prepare=lambda _: None, link=LINK, mine=SIX, *, after, max_y=math.inf, **gesture):
        """Returns a visitor who has just stopped a scroll, with the page at most `max_y` down.

        A busy machine may need a few tries.
        """
        for attempt in range(1, 9):
            visitor = Visitor(self.browser, link, mine)
            prepare(visitor)
            has_stopped = visitor.stop_glide(after=after / attempt, **gesture)
            if has_stopped and visitor.run("scrollY") <= max_y:
                return visitor
            visitor.close()
        self.fail("the touch always came too late")

    def expect_only_a_tap_to_build(self, visitor):
        self.addCleanup(visitor.close)
        self.assertEqual(visitor.stored(), [SIX, ""])
        visitor.press((200, 100))
        self.assertNotEqual(visitor.kept(), SIX)
        self.assertEqual(visitor.stored()[1], SIX)

    def test_stopping_the_picture_builds_nothing(self):
        visitor = self.stop(start=(330, 150), end=(210, 150), point=(200, 150), after=0.1)
        self.expect_only_a_tap_to_build(visitor)

    def test_stopping_the_page_on_the_picture_builds_nothing(self):
        gesture = {"start": (200, 300), "end": (200, 420), "point": (200, 100), "after": 0.1}
        self.expect_only_a_tap_to_build(self.stop(scroll_to_the_song, **gesture))

    def test_no_tool_changes_any_village_until_the_view_is_at_rest(self):
        draw = random.Random(1)
        views = ["picture", "page", "zoomed"]
        for view, tool in itertools.product(views, ["House", "Chimney", "Remove"]):
            link, mine = draw.choice([(TERRACE, SIX), ("", TERRACE)])
            after, hold = draw.uniform(0, 0.1), draw.choice([0.03, 0.03, 0.8])
            with self.subTest(view=view, tool=tool, is_shared=bool(link), after=after, hold=hold):
                self.check(view, tool, link, mine, after=after, hold=hold)

    def check(self, view, tool, link, mine, **timing):
        def prepare(visitor):
            visitor.click(tool)
            if view == "zoomed":
                zoom_in(visitor)

        # Remove needs a house under the finger, and the others need the open air.
        y = 230 if tool == "Remove" else 80
        start, end, point = {
            "picture": ((330, 150), (210, 150), (100, y)),
            "page": ((200, 400), (200, 320), (100, y - 60)),
            "zoomed": ((125, 150), (65, 150), (60, y)),
        }[view]

        # If the page went further, the finger would be on a roof, where only Remove does anything.
        gesture = {"start": start, "end": end, "point": point, "max_y": 155}
        visitor = self.stop(prepare, link, mine, **gesture, **timing)
        self.addCleanup(visitor.close)
        self.assertEqual(visitor.stored(), [mine, ""])
        visitor.press(point, hold=timing["hold"])
        self.assertNotIn(visitor.kept(), [mine, TERRACE])


if __name__ == "__main__":
    unittest.main()
