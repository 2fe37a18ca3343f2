"""What the tests of the sound have in common."""
from .browser_test import BrowserTest
from .player import Player

# These are root mean squares, where 1 is full scale.
AUDIBLE = 0.01
SILENT = 0.0001


class Listening(BrowserTest):
    def open(self, seconds):
        player = Player(self.browser, seconds)
        self.addCleanup(player.close)
        return player

    def expect_strings(self, recording, lengths):
        sound = recording()
        self.assertGreater(sound.level, AUDIBLE)
        self.assertLess(sound.peak, 1)
        self.assertEqual(sound.lengths(), lengths)

    def expect_silence(self, recording):
        self.assertLess(recording().level, SILENT)
