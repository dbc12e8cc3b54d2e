# Reviews

## 2027-01-09, after hints came to favor the open pair

I found one small bug, in the layout on small phones. I found no wrong hint, verdict, result or count, and no panic.

### The bug

**On a small phone that's held upright, an open pair isn't all brought into sight.** README.md says that "Which blind?" and "Why?" open their pair, and that "a phone that's held upright scrolls to show all that at once". Its limits except only a phone on its side.

- **Input:** a window of 375 by 553, with nothing saved. On Blossom Close No. 1, scroll down to Hint, press it, and press "Which blind?".
- **Right answer:** the rows of "All is well" and "Come for tea" come into sight, with the places and Mr. Okafor's remark. They do at 360 by 600, and pressing the remark at 375 by 553 shows that they fit.
- **What it did:** the page didn't move. All five rows stayed above the screen, and the blind that the hint points to was 154 px above its top. The pair was cut off at both stages of all 13 hints of that puzzle, and of all 25 of Juniper Circle No. 7. It happens at 320 by 568 and 360 by 599 too. The hint's words are right, and scrolling by hand gets there.
- **A second way to see it:** at 320 by 600, on a fresh Juniper Circle No. 2, press the pair "All is well" and "Cat is out". The guide covers the last of its five remarks, Ms. Rossi's.

### For the owner to decide

1. **Should the open pair win even when it needs more neighbors?** The ticket says that a hint is about it "whenever it can be". On a fresh Blossom Close No. 1 with "All is well" and "Cat is out" open, Miss Pym and Dr. Rao together force window A of "Cat is out". Hint says "Try another pair. Ask Mr. Okafor…", and nothing in the guide tells the player that they were on a good track. In random play, it passed over 453 of the 2,129 open pairs that forced a blind. I don't call it a bug, since SPEC.md asks for as few neighbors as necessary, and How to play says so.
2. **Should a save that can't be read be mentioned?** I cut the saved text short by hand, and also gave it an unknown street as the latest. Each time, the page opened as if new, with no notice, and the next hint saved a new notebook in its place. The old text is kept under "window-blinds.unread", where a player wouldn't find it. I found no way to cause this by playing.
3. **A tab from before notes needs only a press of Hint to erase them.** With that build open on Linden Green No. 1, one hint there erased a note on Blossom Close No. 2. It vanished from the newer tab with no notice, and Undo was off. README.md gives this limit, but the page doesn't.

The limits that the owner has already settled are as README.md says:

- Killing Chromium lost 6 of the 8 blinds that were set in the last half minute.
- Start over can't be undone after a reload.
- On Blossom Close, 11 of the 32 hints that named two neighbors could have named one, by a longer argument about more messages.
- H and P do nothing on a Cyrillic layout, and a phone on its side can't show a whole pair.

### What I tried

All of it was on the built page, in Chromium alone, and with no screen reader.

- **All hundred puzzles, against a brute force of my own** that reads only what the page shows. Each has one answer. I made 47,000 random presses of blinds, notes, pairs, remarks, peeks, Fill in, Undo, Redo, Start over and Hint, and then won and reloaded each puzzle. Every table, result, clash, tick and final count agreed. So did some 7,500 hints, in how few they name, their overlap, pair, blind and reason, and "Try another pair."
- **Saves:** two tabs with different pairs open, a frozen tab, storage that's blocked or full, old saves and odd ones. With storage blocked or full, play goes on, and with it full I saw the notice that nothing is saved.
- **Doing things twice, and taking them back:** Enter held on Hint and on a blind, undoing a win and a Start over, picking the puzzle that's already open, Back with a dialog open, keys behind a dialog, and ten odd links.
- **Windows from 320 to 1,366 wide.** At 390 by 664 and 360 by 640, the pair was in sight at "Why?" for all 650 hints on Juniper Circle.
