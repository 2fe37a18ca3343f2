// The villages that the page tests use. postcard.stet says how one is written in a link.

// The page opens on Harp Hollow. These are the notes of each ready-built village.
pub const opening_lengths = "8 20 6 18 3 16 15 3 9 5"
pub const bellwether_lengths = "10 18 8 4 15 6 7 4 5"
pub const long_stair_lengths = "18 9 16 12 5 3 4"

pub const bellwether_plots = "00a0500030100010200020513000100000001200100010400060800010a000"

// Six is a knoll with roofs in row 9 of columns 0 and 6, so its one note has a length of 6.
pub const six_plots = "80000000000070000000000000000000000000000000000000000000000000"
pub const six_menu_label = "The knoll, 2 houses, 1 note"

// Two cottages that stand three plots apart, and two that stand five apart.
pub const cottages_link = "/#slope-10000010" + "00".repeat(27)
pub const far_cottages = "slope-100000000010" + "00".repeat(25)

// Bellwether Knoll, with a song of four bars.
pub const song_link = "/#knoll.4fa61i0020008860-{bellwether_plots}"

pub const broken_link = "/#slope-1000"
