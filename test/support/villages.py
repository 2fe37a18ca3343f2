"""The villages that the scripts use, as they're written in storage or after a link's #."""

# The height of the ground on each plot.
SLOPE = [1] * 6 + [2] * 5 + [3] * 4 + [4] * 4 + [5] * 3 + [6] * 3 + [7] * 3 + [8] * 3

# A knoll with two houses, whose one note has a length of 6.
SIX = "knoll-80000000000070" + "00" * 24

# Bellwether Knoll, with a song of four bars.
LINK = "knoll.4fa61i0020008860-00a0500030100010200020513000100000001200100010400060800010a000"
