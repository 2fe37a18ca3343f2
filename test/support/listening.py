"""What the scripts' tests have in common."""
import os
import unittest

from . import chromium
from .player import Player

# These are root mean squares, where 1 is full scale.
AUDIBLE = 0.01
SILENT = 0.0001


class Listening(unittest.TestCase):
    @classmethod
    def setUpClass(cls):
        cls.browser = cls.enterClassContext(chromium.start(os.environ["SITE"]))

    def open(self, seconds):
        player = Player(self.browser, seconds)
        self.addCleanup(player.close)
        return player

    def tearDown(self):
        errors, self.browser.errors = self.browser.errors, []
        self.assertEqual(errors, [])

    def expect_strings(self, recording, lengths):
        sound = recording()
        self.assertGreater(sound.level, AUDIBLE)
        self.assertLess(sound.peak, 1)
        self.assertEqual(sound.lengths(), lengths)

    def expect_silence(self, recording):
        self.assertLess(recording().level, SILENT)
