#!/usr/bin/env python3
"""Checks that no string is heard late, after a silence in which the village may have lost it."""
import sys
import unittest

sys.dont_write_bytecode = True
from support.listening import Listening


class Interruptions(Listening):
    def test_a_note_that_is_sent_while_the_sound_is_held_is_never_heard(self):
        for state in ("suspended", "interrupted"):
            player = self.open(10)
            player.string(7)
            player.click("Listen")
            player.wait(1)
            player.run(f"studio.hold('{state}')")
            player.pluck(7)
            player.click("Gale")
            player.wait(10)
            player.click("Calm")
            player.string(5)
            player.wait(0.5)
            player.run("studio.release()")
            resumed = player.record(2)
            player.pluck(5)
            next_note = player.record(1)
            self.expect_silence(resumed)
            self.expect_strings(next_note, [5])

    def test_a_note_that_is_cut_off_does_not_come_back_nor_does_its_echo(self):
        player = self.open(10)
        player.string(7)
        player.pluck(7)
        before = player.record(1)
        player.run("studio.hold('suspended')")
        player.string()
        player.wait(10)
        player.run("studio.release()")
        resumed = player.record(1)
        self.expect_strings(before, [7])
        self.expect_silence(resumed)

    def test_a_concert_resumes_with_the_chord_that_is_being_played_then(self):
        for lengths in ([11, 7, 5], [13, 9]):
            player = self.open(20)
            player.string(11, 7, 5)
            player.click("Call the evening")
            player.wait(6)
            player.run("studio.hold('suspended')")
            player.string(*lengths)
            player.wait(2)
            player.run("studio.release()")
            self.expect_strings(player.record(1), lengths)

    def test_a_chord_that_goes_while_the_page_is_muted_is_not_heard_afterward(self):
        player = self.open(20)
        player.string(11, 7, 5)
        player.click("Call the evening")
        player.wait(6)
        player.click("Mute")
        player.string()
        player.wait(3)
        player.click("Listen")
        self.expect_silence(player.record(1))

    def test_the_first_note_waits_for_sound_that_is_slow_to_start(self):
        player = self.open(10)
        player.string(7)
        player.run("studio.hold('suspended')")
        player.pluck(7)
        player.wait(0.4)
        player.run("studio.release()")
        self.expect_strings(player.record(1), [7])

    def test_a_note_that_waits_for_the_sound_is_dropped_if_its_string_goes(self):
        player = self.open(10)
        player.string(7)
        player.run("studio.hold('suspended')")
        player.pluck(7)
        player.wait(0.1)
        player.string()
        player.wait(0.2)
        player.run("studio.release()")
        self.expect_silence(player.record(1))

    def test_a_picked_bar_that_waits_for_the_sound_is_heard_whole_or_not_at_all(self):
        bar = (4, 11, 7, 5)
        for lengths, song, is_heard in (
            ((5, 7, 11), [bar], True),
            ((11, 7), [bar], False),
            ((11, 7, 5), [(4, 11, 7)], False),
        ):
            player = self.open(10)
            player.string(11, 7, 5, song=[bar])
            player.run("studio.hold('suspended')")
            player.pick_bar(1)
            player.wait(0.1)
            player.string(*lengths, song=song)
            player.wait(0.2)
            player.run("studio.release()")
            if is_heard:
                self.expect_strings(player.record(1), [11, 7, 5])
            else:
                self.expect_silence(player.record(1))

    def test_a_note_that_waits_for_the_sound_is_dropped_by_mute(self):
        player = self.open(10)
        player.string(7)
        player.run("studio.hold('suspended')")
        player.pluck(7)
        player.wait(0.1)
        player.click("Mute")
        player.run("studio.release()")
        player.wait(0.2)
        player.click("Listen")
        self.expect_silence(player.record(1))

    def test_a_concert_resumes_on_the_twin_that_its_player_has_moved_to(self):
        player = self.open(20)
        player.string(3)
        player.click("Call the evening")
        player.wait(6)
        player.run("studio.hold('suspended')")
        player.string(3, start=27)
        player.wait(1)
        player.run("studio.release()")
        resumed = player.record(1)
        self.expect_strings(resumed, [3])
        self.assertGreater(resumed().right, 2 * resumed().left)

    # A finger that strums before it has ever lifted meets this, since that isn't yet a tap.
    def test_a_real_audio_context_that_was_refused_starts_with_the_next_note_alone(self):
        player = self.open(0)
        player.run("studio.goLive()")
        player.string(7)
        player.pluck(7, allows_sound=False)
        player.wait(5)
        player.string(5)
        self.assertEqual(player.run("studio.state()"), "suspended")
        player.pluck(5)
        self.expect_strings(lambda: player.sound_between(0, 1), [5])


if __name__ == "__main__":
    unittest.main()
