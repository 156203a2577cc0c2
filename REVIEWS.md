# Reviews

## 2027-01-09, of 082b43f

The released site was played in Chromium, with phones and tablets emulated. Two bugs were seen. Both
come as a hint goes, and neither loses saved work.

### Bugs

**1. On a phone, the grid jumps between the two taps of a match, and the wrong squares are crossed.**

- Input: at 390 by 844, with nothing saved, open City No. 4711. Find 1 + 4 + 7 and 1 + 4 + 10 for
  note 1. Scroll to the foot, and tap "Hint" and "Tell me more". Then tap the square for E and 8
  twice, at the same spot, 0.6 seconds apart.
- Right: E is matched to 8, as it is when no hint is up. The grid says "Click a square once to rule
  it out, and again to match it."
- Seen: the first tap moves the grid down 58 pixels, which is two rows. E and 8 is left crossed,
  though it's the answer, and C and 8 is crossed too. Nothing is matched. With the taps 0.2 seconds
  apart, the second is lost, and E and 8 is left crossed.
- It also moves at 360 by 640, 412 by 915 and 768 by 1024. After "Hint" alone, a phone's grid moves
  15 pixels, so a second tap in the top half of a square marks the one above. It didn't move in the
  laptop's windows that were tried.

**2. On an upright tablet, the map moves when "That's what happened" is pressed with a hint up.**

- Input: at 768 by 1024, with nothing saved, open Hamlet No. 1. Close 1 and 4, and press "Hint" and
  "Tell me more". The foot of the map and the button are still on the screen. Press the button.
- Right: the map stays put. The ticket and README.md say that it doesn't move as the button goes.
- Seen: it moves down 14 pixels, as it does at 790 by 1100. The marks are right.

### For the owner to decide

- **"That's what happened" isn't offered while the note has a question mark,** though the ticket
  offers it whenever the closed valves explain the note. In Hamlet No. 1, pick note 2 and close 1
  and 3: they "would explain it", but there's no button. README.md's open question gives the reason.
- **A save that can't be read is dropped without a word.** With the saved text cut short by hand, a
  solved Hamlet No. 1 opened empty and with no notice, and the next mark replaced its save. No way
  was found to damage a save by playing.

### Tried, with nothing found

- The setter, built as a native program, made every Hamlet and Village, the first 150,000 Towns and
  the first 40,000 Cities, with no panic or hang. For the first 5,000 of each size, a separate solver
  agreed on the ways, the single answer and the untouched handle.
- About 2,200 random moves in two tabs, at every size, agreed with a separate model of README.md's
  rules: marks, strikes, crossing off, settling, Clear, Undo, Redo and reloads, with hints between.
- Two Cities and a Town were solved by hints alone, in ten windows between them, from 320 by 568 to
  1920 by 700. The foreman's card, the map after "Show me" and the ending were always in view.
- With no hint up, the map stayed put as the button came and went, in 18 windows at three scrolls.
- Tags stayed on the paper, and valves could be reached, in 190 puzzles at four widths.
- Odd addresses, a double click on the new button, Ctrl+Z behind each dialog, Back while Clear is
  asking, a tab that was frozen or came back by Back after another had changed the grid, and full
  storage.
