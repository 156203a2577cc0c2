# Reviews

## 2027-01-09, of 082b43f

The released site was played in Chromium, with phones and tablets emulated. Two bugs were seen. Both
come as a hint goes, and neither loses saved work.

### Bugs

**1. On a phone, the grid jumps between the two taps of a match, and the wrong squares are crossed.**

- Input: at 390 by 844, with nothing saved, open City No. 4711. Find 1 + 4 + 7 and 1 + 4 + 10 for
  note 1. Scroll to the foot, and tap "Hint" and "Tell me more". Then tap the square for E and 8
  twice, at the same spot, 0.6 seconds apart.
- Right: E is matched to 8, as it is when no hint is up. The grid says "Click a square once to rule
  it out, and again to match it."
- Seen: the first tap moves the grid down 58 pixels, which is two rows. E and 8 is left crossed,
  though it's the answer, and C and 8 is crossed too. Nothing is matched. With the taps 0.2 seconds
  apart, the second is lost, and E and 8 is left crossed.
- It also moves at 360 by 640, 412 by 915 and 768 by 1024. After "Hint" alone, a phone's grid moves
  15 pixels, so a second tap in the top half of a square marks the one above. It didn't move in the
  laptop's windows that were tried.

**2. On an upright tablet, the map moves when "That's what happened" is pressed with a hint up.**

- Input: at 768 by 1024, with nothing saved, open Hamlet No. 1. Close 1 and 4, and press "Hint" and
  "Tell me more". The foot of the map and the button are still on the screen. Press the button.
- Right: the map stays put. The ticket and README.md say that it doesn't move as the button goes.
- Seen: it moves down 14 pixels, as it does at 790 by 1100. The marks are right.

### For the owner to decide

- **"That's what happened" isn't offered while the note has a question mark,** though the ticket
  offers it whenever the closed valves explain the note. In Hamlet No. 1, pick note 2 and close 1
  and 3: they "would explain it", but there's no button. README.md's open question gives the reason.
- **A save that can't be read is dropped without a word.** With the saved text cut short by hand, a
  solved Hamlet No. 1 opened empty and with no notice, and the next mark replaced its save. No way
  was found to damage a save by playing.

### Tried, with nothing found

- The setter, built as a native program, made every Hamlet and Village, the first 150,000 Towns and
  the first 40,000 Cities, with no panic or hang. For the first 5,000 of each size, a separate solver
  agreed on the ways, the single answer and the untouched handle.
- About 2,200 random moves in two tabs, at every size, agreed with a separate model of README.md's
  rules: marks, strikes, crossing off, settling, Clear, Undo, Redo and reloads, with hints between.
- Two Cities and a Town were solved by hints alone, in ten windows between them, from 320 by 568 to
  1920 by 700. The foreman's card, the map after "Show me" and the ending were always in view.
- With no hint up, the map stayed put as the button came and went, in 18 windows at three scrolls.
- Tags stayed on the paper, and valves could be reached, in 190 puzzles at four widths.
- Odd addresses, a double click on the new button, Ctrl+Z behind each dialog, Back while Clear is
  asking, a tab that was frozen or came back by Back after another had changed the grid, and full
  storage.

## 2027-01-09, a second review, of ec8412e

The code hasn't changed, so all of the above stands. This review looked elsewhere, again in
Chromium, with phones and tablets emulated. Three more bugs were seen. All are in the layout, none
needs a hint to be up, and none loses saved work.

### Bugs

**1. With the browser's font size at "Very large", the grid covers part of the map.**

- Input: set Chromium's default font size to 24 pixels, which is "Very large". In a window of 1200
  by 800, open City No. 4711.
- Right: the whole map can be seen and clicked, since the notes are worked out on it. It could be at
  0993ed3, before the last ticket.
- Seen: the grid lies over the map's right 117 pixels. The Inn, the Brewery, the Mill, valves 2 and
  6, and "Open all" are under it. Clicking where those valves are closes nothing, and no scroll
  uncovers valve 6.
- It covers 37 pixels at a width of 1280, 165 at 1152, and 83 at 820. Nothing was covered at 960,
  1320 or 1920, or with a font size of 20.

**2. On a phone, the grid jumps as a note's verdict comes or goes, and the wrong square is crossed.**

- Input: at 390 by 844, with nothing saved, open City No. 1. Scroll until Undo, Redo and Clear are
  at the foot of the screen, which leaves the notes showing. Match A to 1, E to 2 and H to 3, so
  that a note clashes. To turn that last match into a cross, tap the middle of its square twice, 0.6
  seconds apart.
- Right: H and 3 is rubbed out, and then crossed.
- Seen: the first tap moves the grid up 16 pixels, and a row is 30. H and 3 is left open, and J and
  3 is crossed. Making the match had moved it down as far.
- The same happens in Cities No. 2, 3 and 4, and the grid also jumps at 320 by 568, 360 by 640, 412
  by 915 and 768 by 1024. It didn't on a laptop, or with a phone's page scrolled to its very foot.

**3. The map moves when "That's what happened" is pressed while it's partly off the screen.**

- Input: at 1366 by 641, with nothing saved, open Hamlet No. 1, and don't scroll. Close 1 and 4. The
  top 18 of the button's 26 pixels are showing. Click it.
- Right: the map stays put. The ticket and README.md say that it doesn't move as the button goes.
- Seen: the page scrolls, and the map moves up 8 pixels. It moves by as much of the button as was
  hidden, which was up to 28 pixels on phones and tablets. The marks are right.

### For the owner to decide

- **On a phone, a second tap on "Show me" marks the grid.** At 390 by 844, in City No. 4711, scroll
  to the foot, tap "Hint" and "Tell me more", and tap "Show me" twice, 0.45 seconds apart. The page
  has jumped to the map, so B and 9 is crossed. At 0.3 seconds, the second tap does nothing.
- **"Cross off" throws the page upward if its note's title is off the screen.** At 1366 by 768, in
  City No. 4711, find both ways of note 1, scroll down 180 pixels and press its button. The page
  goes back to its top. On a phone it jumped about 400 pixels.
- **The ✓s are saved under the plain name `progress`, which every folder of a host shares.** README.md
  says that the site works in any folder. After another page on the host had saved `{"lesson":7}`
  under that name, the ✓s were gone without a notice, and opening a puzzle replaced that page's
  value. The grids were kept.

### Tried, with nothing found

- The setter, built as a native program, made every Town and City that the first review hadn't,
  1,809,998 in all. Each was then solved by hints, with their words, and none panicked or hung. In
  Chromium, the slowest of 150 Cities opened in 84 milliseconds.
- Of those Cities, the one with the most notes (No. 536441) and the one with the longest hint
  (No. 430724) were solved by hints in three small windows. The foreman's card stayed in view.
- Marks, ways and ✓s that were saved by three earlier versions opened unchanged.
- The site in odd folders and under another file name, and with the browser's storage blocked.
- Held keys on Clear, Hint, "Cross off" and the new button, a fast run of Ctrl+Z on a slowed page,
  Ctrl+Z with Caps Lock or a Russian keyboard, and a double tap on Clear.
- Dark mode, forced colors, the order of Tab, and the names that a screen reader is given.
- About 6,800 random presses in 13 windows, with no hint up, raised no error.
