"""What all the scripts' tests have in common."""
import os
import unittest

from . import chromium
from .tab import Tab


class BrowserTest(unittest.TestCase):
    """Starts Chromium once for the class, and fails any test in which the page had an error."""

    @classmethod
    def setUpClass(cls):
        cls.browser = cls.enterClassContext(chromium.start(os.environ["SITE"]))

    def open_tab(self, link="", mine=None):
        tab = Tab(self.browser)
        self.addCleanup(tab.close)
        tab.open_calm(link, mine)
        return tab

    def tearDown(self):
        errors, self.browser.errors = self.browser.errors, []
        self.assertEqual(errors, [])
