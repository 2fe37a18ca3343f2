# Reviews

Bugs 1 to 3 below have since been fixed. So have the first two things for the owner to decide, which
are that trying songs emptied Earlier villages, and that the song's controls moved under the finger.

## 2027-01-08, of 8f59486

I drove the built page in Chromium with mouse, key and touch input, at sizes from 320 × 568 to
1920 × 1080. Touch was emulated, and no phone was tried. Apart from what's below, these were right:

- 300 generated links against a model written apart from the code (notes, evening chords, offers,
  names and what bars need), with 68 songs taken home, and damaged or oddly spelled links.
- Two tabs, a frozen tab, the Back button, and storage that's full or blocked.
- Which lengths are bowed, and when, through Mute, a take-home and Undo. I didn't listen by ear.
- A village of 200 notes in a gale, through a whole day and evening.

### Bugs

Both start with SIX as your village: a bare knoll, with roofs at height 9 on plots 1 and 7. LINK is
`#knoll.4fa61i0020008860-00a0500030100010200020513000100000001200100010400060800010a000`.

**1. On a phone, stopping a scroll builds a house, so looking at a shared village replaces yours.**

- Input: open LINK on a touch screen of 390 × 800. Flick the picture to the left, from (330, 150) to
  (210, 150) in 0.1 s. While it's still gliding, 0.1 s later, touch it at (200, 150) to stop it, and
  lift. To repeat this, send the touches by `Input.dispatchTouchEvent`, with timestamps.
- Right answer: the picture stops, and nothing else changes. README.md says to swipe to see the hill,
  and that a shared village never replaces yours if you've only looked. Chromium doesn't count that
  touch as a tap: it sends no click, and the same touch on "Call the evening" does nothing.
- What it did, every time: it raised a tower where the finger landed, which blocked several
  strings, and kept that village as yours. There was no new notice, and a reload showed it in place of
  SIX. SIX went to Earlier villages. With eight there already, the oldest was lost for good, even
  after Undo.
- Stopping the page's own scroll, on the way back up from the song, does the same. On your own
  village it adds the stray tower there.

**2. A double click on a menu item also builds on the village behind it.**

- Input: open LINK at 1366 × 768, open Villages, and double-click "Copy a link to this village", with
  120 ms between the clicks.
- Right answer: the link is copied, and SIX is still yours, since you've built nothing. A double click
  on "Back to the village" in the help builds nothing.
- What it did: it copied the link, and lowered the tower on plot 30 from height 11 to 9, which lost
  the 10 and the 18. That village was kept as yours, and SIX was set aside.
- In the same way, "Start on a bare knoll" gave a knoll with one tower, and picking SIX from Earlier
  villages gave it a third house.

### For the owner to decide

I saw each of these. They're as README.md has it, or could be meant, but they can cost a player work.

- **Trying songs empties Earlier villages.** Each song that's taken home over another uses one of the
  eight places. With SIX on the list, I took nine songs home to Harp Hollow, and SIX was gone, with no
  warning. All eight entries then read "The saddle, 18 houses, 10 notes, 1 bar". Should a song that
  came from a link push out a village that you built?
- **On a phone, the song's controls move under the finger.** At 390 × 800, with eight bars on
  Bellwether Knoll, pick bar 1 and then bar 7. Bar 7 jumps up, and Delete takes its place. Tapping
  that spot half a second later, to hear the bar again, deletes it, and on a shared village that
  replaces yours. A quick double tap is ignored. Likewise, with ten bars in Harp Hollow, the fifth
  tap on bar 1's "Later" lands on a length, and puts it in the bar.
- **A tab can stop saving for good, and not say so again.** Have a save refused, press OK, make room,
  and build once in a second tab. Three more houses in the first tab brought no notice, and were gone
  after a reload. The notice never says that only a reload will help.
- **With storage full, taking a song home can lose your own.** If the new song fits but the list
  doesn't, yours is written over. The notice comes afterward, and only Undo, before a reload, helps.
- **Undo is easily lost.** Any save in another tab, such as taking a song home there, clears it, so a
  house that was removed by mistake stays gone. And if you undo back to an older village and then
  open a link, Redo goes, and what you undid isn't under Earlier villages.
- **A damaged save is dropped without a word.** With its last character cut off, the page opened on
  Harp Hollow, and the first build wrote over it.
- Of two tabs that added a bar in the same millisecond, one bar was lost, as README.md says.

## 2027-01-08, of 251b7f1

A second look at the same code, where the review above didn't go. Its two bugs are still open. I drove
the built page in Chromium, with emulated touch and no phone, and measured the sound without hearing it.
Apart from what's below, these were right:

- About 2,300 random clicks and keys, by day and during the evening, at four window sizes and three
  pixel densities. The ghost, the drawn strings and the list agreed with a separate model, each bowed
  note had a resident, and there was no error.
- Closing the menu or the help by a press on the village, a pinch, and the right and middle buttons.
  None of them builds.
- Keys with nothing in focus, in the menu and the help, held down, and on a Russian layout. The
  picture follows the keys' aim in windows from 341 × 192 to 3440 × 1300.
- 25 minutes of live sound, through gales and evenings: memory leveled off, and no voices piled up.
  The song keeps time in a hidden tab. Hard strumming in a gale didn't clip, with up to 143 notes.
- German and Arabic locales, and a link with a query before its #.

### Bug

SIX and LINK are as above.

**3. On a phone's side, a double tap on a notice's OK builds, and so replaces your village.**

It's like bug 2, but needs no menu, so a cure that's only in the menu would leave it.

- Input: with SIX as yours, open LINK on a touch screen of 844 × 390. The notice "This is a shared
  village" lies over the hill. Tap its OK twice, at (758, 331), with 0.1 or 0.25 s between the taps.
- Right answer: the notice goes, and SIX is still yours. README.md says that looking at a shared
  village never replaces yours. The song's buttons ignore such a second tap: at 360 × 780, where
  "Take this song home" lies under OK, the same taps change nothing.
- What it did, every time, and at 740 × 360 too: it built a cottage on plot 28, and kept that village
  as yours, with no notice. A reload showed it in place of SIX. SIX went to Earlier villages, and with
  eight there already, the oldest was lost. Undo is off the screen at this size.

### For the owner to decide

- **A bar's own strings sound on through a rest.** With strings of 12 and 6, play a bar of both for
  1 beat, and then a rest. From 0.3 to 1.05 s into the rest, the sound is only 12 dB below the bar.
  With 8 and 6 it's 25 dB below, and a 6 alone is silent. README.md allows sympathy to ring on, but
  also says it's tested that "a bar is silent a quarter of a second after it ends". Those tests use
  11, 7 and 5, which aren't related. Should a bar's bowed strings answer each other?
- **On a slow device, a crowded village drags the song.** At 390 × 800, with Chromium's CPU slowed
  four times and no GPU, 16 bars of length 1 for 1 beat took 25 s in place of 12, and single bars took
  from 0.8 to 4.6 s. The village has 143 notes, and is
  `saddle-9070605050404030301a1b1b1c1c1c1c1c1c1c1b1b1b3040405050607080a0`. At full speed it took
  12.3 s. Harp Hollow, slowed, took 13.3 s for 16 such bars of length 6.
- **On a small phone's side, the buttons cover the top row.** At 740 × 360, a tap on the middle of
  plots 23 to 28 or 30 at height 14 lands on Listen, Villages or Help. On plot 25 only the lowest
  3 pixels of the cell build, and the picture doesn't scroll there. At 844 × 390 each middle is clear.
- **A reload loses a shared village.** The link is gone from the address bar and from Back, so it has
  to be found again. And if the browser refuses the clipboard, there's no other way to get a link.
- **Calm doesn't stop a gust's rush.** Press it as a breeze's gust begins, and the noise still swells
  for about 4 s, and lasts for 6.
