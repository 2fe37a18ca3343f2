#!/usr/bin/env python3
"""Listens to the built page: the real synthesizer, in Chromium, as far as the speakers.

`stet test --scripts` runs this. To run some of it by hand, after `stet build`:

    SITE=site/tmp/site test/sound.py -k bowed
"""
import sys
import unittest

sys.dont_write_bytecode = True
from support.listening import AUDIBLE, SILENT, Listening

LENGTHS = range(1, 31)


class Tuning(Listening):
    def test_every_length_is_plucked_in_tune(self):
        player, heard = self.open(160), {}
        for length in LENGTHS:
            player.string(length)
            player.pluck(length)
            heard[length] = player.record(1)
            player.wait(4)

            # This turns the day back, so that no concert begins.
            player.click("Call the evening")
            player.click("End the evening")
        for length in LENGTHS:
            with self.subTest(length=length):
                self.expect_strings(heard[length], [length])

    def test_every_length_is_bowed_in_tune(self):
        player, heard = self.open(220), {}
        for length in LENGTHS:
            player.string(length)
            player.click("Call the evening")
            player.wait(6)
            heard[length] = player.record(1)
            player.click("End the evening")
        for length in LENGTHS:
            with self.subTest(length=length):
                self.expect_strings(heard[length], [length])

    # No two of these are simply related, so nothing answers them and none hides in an overtone.
    def test_a_chord_has_its_three_notes_and_follows_the_village(self):
        player = self.open(30)
        player.string(11, 7, 5)
        player.click("Call the evening")
        dusk = player.record(4.9)
        player.wait(1)
        chord = player.record(1)
        player.string(13, 9)
        player.wait(2.5)
        duet = player.record(1)
        player.click("End the evening")
        player.wait(3)
        night = player.record(1)
        self.expect_silence(dusk)
        self.expect_strings(chord, [11, 7, 5])
        self.expect_strings(duet, [13, 9])
        self.expect_silence(night)

    def test_a_related_string_hums_at_its_own_pitch(self):
        player = self.open(10)
        player.string(5, 4, 7)
        player.pluck(5)
        player.wait(0.5)
        self.expect_strings(player.record(1), [5, 4])

    def test_the_wind_plays_a_string_in_tune(self):
        player = self.open(10)
        player.string(7)
        player.click("Listen")
        player.click("Breeze")
        player.wait(2.3)
        self.expect_strings(player.record(1), [7])


# No two of these lengths are simply related, so all that's heard is the bowing.
class Song(Listening):
    def test_a_bar_dies_within_a_quarter_second_of_its_end(self):
        for beats in (1, 2, 4, 8):
            player = self.open(15)
            player.string(11, 7, 5, song=[(beats, 11, 7, 5), (2,), (1, 7), (2, 7, 3)])
            player.click("Listen")
            player.wait(1)
            player.click("Play the song")
            chord = player.record(0.75 * beats)
            player.wait(0.25)
            rest = player.record(1.2)
            player.wait(0.05)
            solo = player.record(0.76)
            player.wait(0.24)
            lacking = player.record(1.2)
            self.expect_strings(chord, [11, 7, 5])
            self.expect_silence(rest)
            self.expect_strings(solo, [7])
            self.expect_silence(lacking)

    def test_a_bar_that_loses_a_length_dies_as_quickly(self):
        player, song = self.open(10), [(8, 11, 7, 5), (1, 11)]
        player.string(11, 7, 5, song=song)
        player.click("Play the song")
        whole = player.record(1)
        player.string(11, 7, song=song)
        player.wait(0.25)
        broken = player.record(1)
        self.expect_strings(whole, [11, 7, 5])
        self.expect_silence(broken)

    def test_a_bar_is_heard_at_once_and_struck_afresh_if_it_is_repeated(self):
        player = self.open(10)
        player.string(7, song=[(2, 7), (2, 7)])
        player.click("Listen")
        player.wait(1)
        player.click("Play the song")
        start = player.record(0.15)
        first = player.record(1.33)
        between = player.record(0.04)
        second = player.record(1)
        self.assertGreater(start().level, AUDIBLE)
        self.assertLess(between().level, min(first().level, second().level) / 2)


class Mixing(Listening):
    def test_a_pluck_is_heard_at_once_and_dies_away(self):
        player = self.open(10)
        player.pluck(9)
        start = player.record(0.1)
        player.wait(7)
        end = player.record(1)
        self.assertGreater(start().level, AUDIBLE)
        self.expect_silence(end)

    def test_a_note_is_heard_from_its_own_side(self):
        player = self.open(10)
        player.string(3)
        player.pluck(3)
        on_left = player.record(0.2)
        player.wait(5)
        player.string(3, start=27)
        player.pluck(3)
        on_right = player.record(0.2)
        self.assertGreater(on_left().left, 2 * on_left().right)
        self.assertGreater(on_right().right, 2 * on_right().left)

    def test_a_gust_rushes_over_a_bare_hill(self):
        player = self.open(10)
        player.string()
        player.click("Listen")
        calm = player.record(1)
        player.click("Gale")
        gust = player.record(3)
        self.expect_silence(calm)
        self.assertGreater(gust().level, 10 * SILENT)

    def test_mute_silences_a_concert_and_listen_brings_it_back(self):
        player = self.open(20)
        player.string(11, 7, 5)
        player.click("Call the evening")
        player.wait(6)
        player.click("Mute")
        player.wait(0.3)
        muted = player.record(1)
        player.click("Listen")
        player.wait(1)
        again = player.record(1)
        self.expect_silence(muted)
        self.expect_strings(again, [11, 7, 5])

    def test_a_gale_through_a_crowded_village_never_clips(self):
        for lengths in ([1] * 30, [2] * 15, [6, 4, 3, 2, 1, 8, 6]):
            player = self.open(10)
            player.string(*lengths)
            player.click("Listen")
            player.click("Gale")
            sound = player.record(7)()
            self.assertGreater(sound.level, AUDIBLE)
            self.assertLess(sound.peak, 1)


if __name__ == "__main__":
    unittest.main()
