#!/usr/bin/env python3
"""Stops real scrolls with a finger. In a page test, nothing glides on after a flick."""
import os
import sys
import time
import unittest

sys.dont_write_bytecode = True
from support import chromium
from support.visitor import SIX, Visitor

LINK = "knoll.4fa61i0020008860-00a0500030100010200020513000100000001200100010400060800010a000"


def scroll_to_the_song(visitor):
    visitor.run("scrollTo(0, 400)")
    time.sleep(0.3)


class Scrolling(unittest.TestCase):
    @classmethod
    def setUpClass(cls):
        cls.browser = cls.enterClassContext(chromium.start(os.environ["SITE"]))

    def tearDown(self):
        errors, self.browser.errors = self.browser.errors, []
        self.assertEqual(errors, [])

    def stop(self, prepare=lambda _: None, size=(390, 800), link=LINK, **gesture):
        """Returns a visitor who has just stopped a scroll. A busy machine may need a few tries."""
        for _ in range(5):
            visitor = Visitor(self.browser, *size, link)
            prepare(visitor)
            if visitor.stop_glide(**gesture):
                return visitor
            visitor.close()
        self.fail("the scroll always ended before the touch came")

    def expect_only_a_tap_to_build(self, visitor):
        self.addCleanup(visitor.close)
        self.assertEqual(visitor.stored(), [SIX, ""])
        visitor.press((200, 100))
        self.assertNotEqual(visitor.stored()[0], SIX)
        self.assertEqual(visitor.stored()[1], SIX)

    def test_stopping_the_picture_builds_nothing(self):
        visitor = self.stop(start=(330, 150), end=(210, 150), point=(200, 150), after=0.1)
        self.expect_only_a_tap_to_build(visitor)

    def test_stopping_the_page_on_the_picture_builds_nothing(self):
        gesture = {"start": (200, 300), "end": (200, 420), "point": (200, 100), "after": 0.1}
        self.expect_only_a_tap_to_build(self.stop(scroll_to_the_song, **gesture))


if __name__ == "__main__":
    unittest.main()
