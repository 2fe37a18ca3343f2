"""Measures a stretch of stereo sound. It knows nothing of how the page makes one."""
import cmath
import math

SIZE = 1 << 14
WINDOW = [math.sin(math.pi * i / SIZE) ** 2 for i in range(SIZE)]
TURNS = [cmath.rect(1, -math.tau * i / SIZE) for i in range(SIZE // 2)]


def fourier(samples):
    if len(samples) == 2:
        return [samples[0] + samples[1], samples[0] - samples[1]]
    even, odd = fourier(samples[::2]), fourier(samples[1::2])
    odd = [turn * value for turn, value in zip(TURNS[:: SIZE // len(samples)], odd)]
    return [a + b for a, b in zip(even, odd)] + [a - b for a, b in zip(even, odd)]


def level_of(samples):
    return math.sqrt(sum(sample * sample for sample in samples) / len(samples))


def cents_apart(a, b):
    return abs(1200 * math.log2(a / b))


class Sound:
    def __init__(self, left, right, rate):
        self.rate = rate
        self.left, self.right = level_of(left), level_of(right)
        self.level = max(self.left, self.right)
        self.peak = max(map(abs, left + right))
        self.pairs = list(zip(left, right))

    def tones(self):
        """The tones that stand out in the first SIZE samples, in Hz, from the lowest up."""
        # With an ear in each part of a complex number, one transform does for both.
        spectrum = fourier([complex(*pair) * weight for weight, pair in zip(WINDOW, self.pairs)])
        power = [abs(spectrum[i]) ** 2 + abs(spectrum[-i]) ** 2 for i in range(SIZE // 2)]

        # A tone is within 20 dB of the loudest, which leaves out the echo of a pluck's first snap.
        # Vibrato spreads a tone, so this finds its middle.
        floor, found = max(power) / 100, []
        for at in range(4, len(power)):
            reach = max(3, at // 60)
            if power[at] > floor and power[at] == max(power[at - reach : at + reach + 1]):
                near = range(at - reach, min(at + reach + 1, len(power)))
                middle = sum(i * power[i] for i in near) / sum(power[i] for i in near)
                found.append(middle * self.rate / SIZE)
        return found

    def lengths(self):
        """The lengths of the strings that are heard, from the longest down.

        A length of n sounds at 1980 / n Hz, as README.md says. A tone that's an overtone of a lower
        one isn't counted, and one that's over 10 cents from every string gives a fraction. The
        echo alone makes the lowest plucks measure 6 cents off, and no two strings are within 58.
        """
        pitches = []
        for tone in self.tones():
            if all(cents_apart(tone, pitch * round(tone / pitch)) > 15 for pitch in pitches):
                pitches.append(tone)
        lengths = [1980 / pitch for pitch in pitches]
        return [round(n) if cents_apart(n, round(n) or 1) <= 10 else round(n, 3) for n in lengths]
