#!/usr/bin/env python3
"""Has Chromium refuse the clipboard, which a page test can't do."""
import sys
import unittest

sys.dont_write_bytecode = True
from support.browser_test import BrowserTest
from support.villages import LINK, SIX


class Clipboard(BrowserTest):
    def test_a_link_that_cannot_be_copied_gets_a_notice_and_changes_nothing(self):
        tab = self.open_tab(LINK, mine=SIX)
        refusal = {"permission": {"name": "clipboard-write"}, "setting": "denied"}
        self.browser.call("Browser.setPermission", **refusal, **tab.profile)
        tab.click("OK")
        tab.wait(1)
        tab.choose("Copy a link to this village")
        tab.until("document.querySelector('[data-kind]')")
        self.assertEqual(tab.notices(), ["This browser wouldn’t copy the link."])
        self.assertEqual(tab.stored(), [SIX, ""])


if __name__ == "__main__":
    unittest.main()
