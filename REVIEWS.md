# Reviews

## 2027-01-09, after hints came to favor the open pair

I found one small bug, in the layout on small phones. I found no wrong hint, verdict, result or count, and no panic.

### The bug

**On a small phone that's held upright, an open pair isn't all brought into sight.** README.md says that "Which blind?" and "Why?" open their pair, and that "a phone that's held upright scrolls to show all that at once". Its limits except only a phone on its side.

- **Input:** a window of 375 by 553, with nothing saved. On Blossom Close No. 1, scroll down to Hint, press it, and press "Which blind?".
- **Right answer:** the rows of "All is well" and "Come for tea" come into sight, with the places and Mr. Okafor's remark. They do at 360 by 600, and pressing the remark at 375 by 553 shows that they fit.
- **What it did:** the page didn't move. All five rows stayed above the screen, and the blind that the hint points to was 154 px above its top. The pair was cut off at both stages of all 13 hints of that puzzle, and of all 25 of Juniper Circle No. 7. It happens at 320 by 568 and 360 by 599 too. The hint's words are right, and scrolling by hand gets there.
- **A second way to see it:** at 320 by 600, on a fresh Juniper Circle No. 2, press the pair "All is well" and "Cat is out". The guide covers the last of its five remarks, Ms. Rossi's.

### For the owner to decide

1. **Should the open pair win even when it needs more neighbors?** The ticket says that a hint is about it "whenever it can be". On a fresh Blossom Close No. 1 with "All is well" and "Cat is out" open, Miss Pym and Dr. Rao together force window A of "Cat is out". Hint says "Try another pair. Ask Mr. Okafor…", and nothing in the guide tells the player that they were on a good track. In random play, it passed over 453 of the 2,129 open pairs that forced a blind. I don't call it a bug, since SPEC.md asks for as few neighbors as necessary, and How to play says so.
2. **Should a save that can't be read be mentioned?** I cut the saved text short by hand, and also gave it an unknown street as the latest. Each time, the page opened as if new, with no notice, and the next hint saved a new notebook in its place. The old text is kept under "window-blinds.unread", where a player wouldn't find it. I found no way to cause this by playing.
3. **A tab from before notes needs only a press of Hint to erase them.** With that build open on Linden Green No. 1, one hint there erased a note on Blossom Close No. 2. It vanished from the newer tab with no notice, and Undo was off. README.md gives this limit, but the page doesn't.

The limits that the owner has already settled are as README.md says:

- Killing Chromium lost 6 of the 8 blinds that were set in the last half minute.
- Start over can't be undone after a reload.
- On Blossom Close, 11 of the 32 hints that named two neighbors could have named one, by a longer argument about more messages.
- H and P do nothing on a Cyrillic layout, and a phone on its side can't show a whole pair.

### What I tried

All of it was on the built page, in Chromium alone, and with no screen reader.

- **All hundred puzzles, against a brute force of my own** that reads only what the page shows. Each has one answer. I made 47,000 random presses of blinds, notes, pairs, remarks, peeks, Fill in, Undo, Redo, Start over and Hint, and then won and reloaded each puzzle. Every table, result, clash, tick and final count agreed. So did some 7,500 hints, in how few they name, their overlap, pair, blind and reason, and "Try another pair."
- **Saves:** two tabs with different pairs open, a frozen tab, storage that's blocked or full, old saves and odd ones. With storage blocked or full, play goes on, and with it full I saw the notice that nothing is saved.
- **Doing things twice, and taking them back:** Enter held on Hint and on a blind, undoing a win and a Start over, picking the puzzle that's already open, Back with a dialog open, keys behind a dialog, and ten odd links.
- **Windows from 320 to 1,366 wide.** At 390 by 664 and 360 by 640, the pair was in sight at "Why?" for all 650 hints on Juniper Circle.

## 2027-01-09, a second look: touch, keys, large text and the released site

I found two small bugs, both in the layout. I found no lost work and no panic. The code is the same as at the review above, so its bug and its questions are still open.

### The bugs

**1. In a narrow window, P hides the focus behind the guide, where keys still change the table.** README.md says that "the focus never hides behind the guide".

- **Input:** a window of 683 by 657, which is half of a small laptop's screen, with nothing saved. On Blossom Close No. 1, Tab to the table, and use the arrows to reach window D of "Come for tea". Press P, and then R.
- **Right answer:** after P, whatever has the focus is in sight, as it is at 761 wide.
- **What it did:** the page scrolled up to the peek, and the guide covered the blind, which kept the focus. R raised it unseen. Mr. Okafor doesn't see D, so the peek's house didn't show it either, and the guide said "Your table disagrees with 1 remark." Undo takes it back.
- **Elsewhere:** P hid a focused place for a note at 320 by 600, 390 by 664 and 750 by 900. In 16,000 random keys at those four sizes, P put the focus wholly behind the guide 65 times, and H did twice.

**2. With the browser's font size raised, the Peek buttons slide under the next card.** README.md says that you can peek from a doorstep "by its card".

- **Input:** a default font size of 24 px, which is Chromium's "Very large", in a window of 1,280 by 720. Open Juniper Circle No. 7, and press the middle of Mrs. Osei's Peek button.
- **Right answer:** each button is whole and on its own card, as it is at 16 px, and the press opens her peek.
- **What it did:** nothing, since Mr. Finch's card was on top. 55 of the button's 75 px were outside her card, which left the eye and a sliver of the P. All five buttons were cut off, and the page scrolled sideways. The eye still works, and so does the house on the plan.
- **Elsewhere:** all five stuck out at each of seven widths from 768 to 1,920. At 1,024, the ten pairs' icons and counts also ran into each other, and couldn't be read. At 20 px ("Large"), three buttons stuck out by 18 px at 1,280 wide, and the counts overlapped at 1,024.

### For the owner to decide

1. **Should a hint about a wrong blind bring it into sight on a phone?** At 390 by 664 on Blossom Close No. 1, raise window A of "Out of milk", scroll to the top, and press Hint and "Which blind?". The marked blind stays behind the guide, and "Clear it" clears it unseen. The words name it rightly, and README.md promises scrolling only for a pair.
2. **Is a peek too small on the narrowest phones?** With a touch screen at 320 by 568, Miss Vane's peek on Juniper Circle can shrink to 75 px high. Its windows are then 9 px wide, and their letters 5 px high. At 360 wide they're about 15 and 7. The table below still shows her view.

### What I tried

It was all in Chromium, with emulated phones and no screen reader. I didn't repeat the brute force of the rules.

- **A touch screen,** which makes the buttons larger. At 390 by 664, 375 by 629, 360 by 640 and 360 by 616, the open pair was in sight for every pair and every hint on Juniper Circle. Quick taps on neighboring blinds all counted, and a swipe over the table changed nothing. I couldn't emulate a long press's menu.
- **Double presses.** On "Next code", on each of the hundred links in the list, and on a pair or a remark that scrolls a phone, the second press didn't act on whatever came under it. On "Raise it", it asks for the next hint, which counts.
- **Keys:** Caps Lock, a German layout, where the focus goes when its control vanishes, and undoing 602 steps in a row.
- **Leaving and coming back:** Back to a cached page after another tab had played, Back between puzzles, and the site in a subfolder. Each kept the table.
- **The site that `stet release` makes.** Its hundred puzzles all differ. From a file, it says that it needs a server.
- **Looks:** all 17 doorsteps, where no tree covers a window that's in view, dark mode, a tablet, and dark forced colors with a hint, a peek and another pair at once. In that last scene, every control had a name in the accessibility tree.
- **Speed:** with the processor slowed six times, the slowest of the hundred puzzles opened in 1.2 s.
