# A Code of Window Blinds

This is a logic puzzle for the browser, drawn in HTML and SVG. An old woman signals five messages by raising different blinds. Trees hide some of her windows from each neighbor, and the neighbors remark on which messages look the same to them, and which differ by one or two blinds. From those remarks and a few known blinds, you fill in her whole code. There are a hundred puzzles, on four streets whose houses have four to seven windows.

## Start it and play

Run this in the project's folder:

    stet run --watch

Then open <http://127.0.0.1:8080/?street=blossom&code=1>, which is Blossom Close No. 1. The table has a row for each message and a column for each window, and the blinds with flowers are given. Here is the first deduction.

1. Mr. Okafor sees windows A and B. He says, "All is well and Come for tea look the same." Press that remark, and the four blinds that it counts light up.
2. Window A is raised for "All is well", so it must be raised for "Come for tea" too. Press that blind once to raise it.
3. Window B is lowered for "Come for tea", so it must be lowered for "All is well" too. Press that blind twice to lower it. His remark now has a tick.

Go on until the table is full and wins. Press Hint if you're stuck, and `?` for the help and the keys.

## What's proved, and what's only tested

The code that works things out is proved. It checks each puzzle, judges your table and your notes, finds the hints, and turns a table into a save and back. Its rules are listed below, under **Proved**. No proof says that a call ends.

Everything else is only tested, and is listed under **Tested**. So is the fact that the page calls the proved code at the right times, draws its answers and keeps them in the browser. The page is written in Stet, whose pages are experimental, and it has only been tried in Chromium.

## The rules

### Puzzles

**Proved.** The generator isn't proved, so these rules are checked on each puzzle as it's made. What's proved is that a puzzle that breaks one can't pass the check.

- No two messages of the answer use the same full set of blinds.
- Each neighbor sees some of the windows and not all, and speaks at most once of any two messages.
- Every remark is true of the answer, and counts only the windows that its speaker sees.
- There's exactly one answer.

**Tested.**

- The neighbors don't mention everything, so silence tells you nothing.
- Each of the hundred puzzles has its own link, and is the same in every build, as JavaScript or as native code.
- Each neighbor's view is what the trees on the plan leave clear. No window is half hidden, or so near a shadow's edge that a browser's rounding could matter.

### The table

**Proved.**

- The given blinds never change. Start over clears all the others, and the notes.
- A full table wins exactly when it keeps the puzzle's rules.
- Two messages count as looking alike exactly when they're filled in, and the same, at each window in view.

**Tested.**

- Pressing a blind raises it, lowers it or clears it.
- Each change to a blind or a note is one step for Undo and Redo, and so is filling in from notes.
- You can peek from a doorstep by its card, or by its house on the plan. A peek shows just the windows in view, as your own table has them, and never the answer.

### Pairs and notes

Here, to "finish" the table is to fill its empty blinds in any way that keeps your notes. The remarks and the rule that no two messages are alike play no part in that, and nor do the notes at a window that clashes.

**Proved.**

- Making a note changes no blind and no other note, and setting a blind changes no note.
- No note can be made or cleared while the table is solved.
- A window clashes exactly when no way of filling its empty blinds keeps all its notes. With no notes, nothing clashes.
- Two messages are worked out to match at a window exactly when they'd match however you finished the table, through chains of any length. The same goes for differing.
- "Fill in from notes" sets exactly the empty blinds that would be the same however you finished the table, and changes nothing else. Right notes and right blinds never give a wrong blind.
- A remark gets a tick exactly when it would be true however you finished the table, and a cross exactly when it would always be false. On a full table, each has one or the other.

**Tested.**

- Each of the ten pairs under the table shows how many remarks speak of it, a pencil if it has notes, and a warning if any of them clash.
- Pressing a pair opens it. Pressing a remark opens its pair, and lights up the blinds that it counts.
- An open pair's two rows are picked out. Under the table are a place for a note at each window, and each remark about the pair beside its speaker's view.
- A pair stays open until you open another, or close it by its cross, its own button or Escape. A picked remark goes with it.
- Any place can take a note, and the page never writes one. A press goes round blank, "match" and "differ", and a right click goes the other way.
- A note is solid, and a blank place that's worked out shows its result in outline. That's worked out from your table and notes alone, so it can't give the answer away.
- All the notes at a window that clashes are marked. The guide says so ahead of other trouble, though a hint that's showing keeps its place.
- The guide's count for a picked remark heeds the notes. Peeks, the warning about two same rows and winning go by the blinds alone.
- Filling in isn't a hint, and it can win the puzzle.
- A solved puzzle shows no clash. Starting over unsolves it, and so does undoing the winning move.

### Hints

A hint says whom to ask, then which blind they force, and then why. A blind is "forced" if comparing just two messages settles it.

**Proved.**

- There's a hint until the puzzle is solved, whatever you've filled in. If you have a blind wrong, it points to a wrong one. Otherwise it gives an empty blind as the answer has it.
- The remarks that a hint quotes are enough to force its blind, and fewer neighbors would force no blind at all.
- With no blind wrong, a hint is about the open pair exactly when that pair forces a blind and no other pair needs fewer neighbors. Any other hint is the one that you'd get with no pair open.
- Notes make no difference to a hint.
- A hint's first stage begins "Try another pair." exactly when the hint is about one pair and a different one is open.
- At each stage, a hint names everyone whose remark it quotes.
- A hint correctly works out which windows two or more of those neighbors see, and each way that the two messages could differ at the windows that any of them sees.

**Tested.**

- A hint's sentences state those facts and its conclusion truly, and name the right neighbors and nobody else. Its later stages never say "Try another pair."
- A hint is chosen by the pair that's open when you ask, however that came to be open. It stays as you open or close pairs or change notes, and goes when a blind changes.
- "Which blind?" and "Why?" open the hint's pair, unless the hint is about a wrong blind.

### Saves and the count of hints

**Proved.**

- A table that's saved comes back with every blind and every note as it was. Saving keeps the puzzle's count of hints, even after Start over, and that it was once solved.
- Asking again about unchanged blinds never raises the count, whatever has become of the notes. The first hint after a change to a blind raises it by one, up to about four billion, even if Undo or Start over has brought an earlier table back. Counting a hint never lowers it.
- Saving one puzzle, or counting a hint for it, changes no other puzzle.
- The code that opens and closes a pair saves nothing, which the compiler checks.

**Tested.**

- Your tables and notes are kept in the browser. A puzzle with only notes counts as begun.
- Tabs share each puzzle's blinds, notes and count. One that has missed another's saves catches up by its next change to the table, or its next hint, at the latest.
- A press that opens or closes a pair leaves the count alone.
- In a save from before hints were counted this way, the next hint counts.

### Keys, screens and colors

**Tested.**

- An open pair can be worked by the keys alone. The arrows move, M and D make a note, and Backspace clears one.
- Escape puts away a peek first, then the pair, and then a hint. A shortcut that's held down acts once, apart from undo and redo.
- No key puts the focus out of sight. If you've scrolled well away from it, a shortcut doesn't scroll back, but a key that sets a blind or a note does.
- If there's no room to show the focus beside a peek or a win, the picture takes it. Putting that peek away by Escape or H, or undoing that win, gives it back, unless you've moved it out of the picture yourself.
- An upright phone, from 320 by 550 up, scrolls to show all of an open pair at once. "Which blind?" and "Why?" show the pair, or a wrong blind, with the hint's words and its button.
- From 320 pixels wide up, the view of the house is at least 130 high.
- The page follows the browser's font size. From 16 to 24 pixels, in windows from 360 to 1,920 wide, the cards, the pairs and the guide grow to hold their parts, and only a phone's row of cards scrolls sideways.
- With forced colors, the focus shows, the kinds of note differ, and the controls' words can be read. The highlight color fills the counted blinds, the picked or quoted remarks, and the open pair's button and the names of its rows. A hint's blind has a double frame, and the neighbors whom it names have an outline. A broken remark, or a row that's the same as another, has a dashed frame. So does a note or a pair that clashes, with a "!".

## Limits

- **A browser's crash may lose the last minute of play.** Saves are in its local storage, which it writes to disk a little later.
- **A save that can't be read opens as new,** with no notice, and for every puzzle. Its text stays in local storage, under "window-blinds" until the next save, and then under "window-blinds.unread".
- **A tab that's still running a version from before notes drops them when it saves,** for every puzzle. Reload any such tab before you make notes.
- **Start over doesn't ask.** Undo takes it back, until you reload, open another puzzle or change this one in another tab.
- **A hint compares two messages at a time,** so that its reason stays short. A longer argument about three or more can sometimes force a blind with fewer neighbors.
- **"Try another pair." doesn't mean that the open one forces nothing.** It may only need more neighbors, or have been opened after you asked.
- **Below 360 by 640, a long hint can cover the places and the remarks,** which then take a scroll. The pair's two rows still show. With no hint on a screen under 640 high, it's the guide that gives way to an open pair, so the end of its words can take a scroll.
- **A phone on its side is too short** to show all of an open pair at once.
- **With large text, a pair or a hint may not fit on any one screen.** On a phone, the guide's words may then scroll in their box, and the guide may wait at the foot of the page during a peek or a win.
- **On a short, wide screen, the plan can take the focus while it's taller than the screen.**
- **At many widths from about 450 to 760, the row of cards can cut off the side of the focus,** by up to about half, as it snaps to a card.
- **The letter keys are for Latin layouts.** On the others, use Tab, the arrows and Enter.

## The code

    stet test              # runs the tests, some of which need Chromium
    stet test --scripts    # also checks small screens, large text and forced colors
    stet prove             # proves the claims
    stet release           # writes the site to site/dist

The code is in site/src, where each view's styles and tests are beside it.

| Part | Files |
|-|-|
| The rules and their proofs | windows, code, remarks, board, notes, column, workings, solver, puzzle, hints, game |
| The streets and their puzzles | sight, streets, generator, address |
| What's said and lit up | wording, stages, advice, commentary, spotlight |
| The state | session, and its parts worksheet, comparison and viewpoint |
| What's saved | notebook, saves |
| What's scrolled into sight, and where the focus goes | framing |
| The views | app and desk, and those that they import |
| Helpers for the tests | samples, pages, screens, stored, random_play |

Only a player's own work is saved, and a puzzle is made again from its address. So a change to the generator or the streets would spoil saved tables, and two tests in generator.tests are there to catch one.

The tests read back what the page draws on all four streets. Plain models check every puzzle's hints, chains of notes, and random play in two tabs. Two `tested claim`s check after each event that a hint is about the blinds as they stand, and that a picked remark is about the open pair. The scripts in test/ drive Chromium itself, since Stet's tabs can't change the font or force colors. They use whichever typefaces are installed, and a player's may be wider.

The page uses Stet's look, icons, dialog, tabs, tooltips, shortcuts and extra/undo. The table and its notes take their arrow keys from extra/data_table/cells, but leave that package's `Table` and `Grid`. Those are for records to sort, filter and type into, and this is a fixed board of three-way buttons, with the neighbors' views lined up in its footer. The ten pairs are plain buttons and not tabs, since tabs always have one selected, and an open pair isn't a dialog, since the blinds and the hints have to stay in reach. It has no toasts either, since a hint has to stay until it's been used.
