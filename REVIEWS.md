# Reviews

## 2027-01-08, of 8f59486

I drove the built page in Chromium with mouse, key and touch input, at sizes from 320 × 568 to
1920 × 1080. Touch was emulated, and no phone was tried. Apart from what's below, these were right:

- 300 generated links against a model written apart from the code (notes, evening chords, offers,
  names and what bars need), with 68 songs taken home, and damaged or oddly spelled links.
- Two tabs, a frozen tab, the Back button, and storage that's full or blocked.
- Which lengths are bowed, and when, through Mute, a take-home and Undo. I didn't listen by ear.
- A village of 200 notes in a gale, through a whole day and evening.

### Bugs

Both start with SIX as your village: a bare knoll, with roofs at height 9 on plots 1 and 7. LINK is
`#knoll.4fa61i0020008860-00a0500030100010200020513000100000001200100010400060800010a000`.

**1. On a phone, stopping a scroll builds a house, so looking at a shared village replaces yours.**

- Input: open LINK on a touch screen of 390 × 800. Flick the picture to the left, from (330, 150) to
  (210, 150) in 0.1 s. While it's still gliding, 0.1 s later, touch it at (200, 150) to stop it, and
  lift. To repeat this, send the touches by `Input.dispatchTouchEvent`, with timestamps.
- Right answer: the picture stops, and nothing else changes. README.md says to swipe to see the hill,
  and that a shared village never replaces yours if you've only looked. Chromium doesn't count that
  touch as a tap: it sends no click, and the same touch on "Call the evening" does nothing.
- What it did, every time: it raised a tower where the finger landed, which blocked several
  strings, and kept that village as yours. There was no new notice, and a reload showed it in place of
  SIX. SIX went to Earlier villages. With eight there already, the oldest was lost for good, even
  after Undo.
- Stopping the page's own scroll, on the way back up from the song, does the same. On your own
  village it adds the stray tower there.

**2. A double click on a menu item also builds on the village behind it.**

- Input: open LINK at 1366 × 768, open Villages, and double-click "Copy a link to this village", with
  120 ms between the clicks.
- Right answer: the link is copied, and SIX is still yours, since you've built nothing. A double click
  on "Back to the village" in the help builds nothing.
- What it did: it copied the link, and lowered the tower on plot 30 from height 11 to 9, which lost
  the 10 and the 18. That village was kept as yours, and SIX was set aside.
- In the same way, "Start on a bare knoll" gave a knoll with one tower, and picking SIX from Earlier
  villages gave it a third house.

### For the owner to decide

I saw each of these. They're as README.md has it, or could be meant, but they can cost a player work.

- **Trying songs empties Earlier villages.** Each song that's taken home over another uses one of the
  eight places. With SIX on the list, I took nine songs home to Harp Hollow, and SIX was gone, with no
  warning. All eight entries then read "The saddle, 18 houses, 10 notes, 1 bar". Should a song that
  came from a link push out a village that you built?
- **On a phone, the song's controls move under the finger.** At 390 × 800, with eight bars on
  Bellwether Knoll, pick bar 1 and then bar 7. Bar 7 jumps up, and Delete takes its place. Tapping
  that spot half a second later, to hear the bar again, deletes it, and on a shared village that
  replaces yours. A quick double tap is ignored. Likewise, with ten bars in Harp Hollow, the fifth
  tap on bar 1's "Later" lands on a length, and puts it in the bar.
- **A tab can stop saving for good, and not say so again.** Have a save refused, press OK, make room,
  and build once in a second tab. Three more houses in the first tab brought no notice, and were gone
  after a reload. The notice never says that only a reload will help.
- **With storage full, taking a song home can lose your own.** If the new song fits but the list
  doesn't, yours is written over. The notice comes afterward, and only Undo, before a reload, helps.
- **Undo is easily lost.** Any save in another tab, such as taking a song home there, clears it, so a
  house that was removed by mistake stays gone. And if you undo back to an older village and then
  open a link, Redo goes, and what you undid isn't under Earlier villages.
- **A damaged save is dropped without a word.** With its last character cut off, the page opened on
  Harp Hollow, and the first build wrote over it.
- Of two tabs that added a bar in the same millisecond, one bar was lost, as README.md says.
