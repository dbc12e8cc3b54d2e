# A Code of Window Blinds

A logic puzzle in HTML and SVG. An old woman signals five messages by raising different blinds. Trees hide some of her windows from each neighbor, and the neighbors remark on which messages look the same to them, and which differ by one or two blinds. From that and a few known blinds, you fill in her whole code. The neighbors don't mention everything, so silence tells you nothing.

There are a hundred puzzles, on four streets whose houses have four to seven windows. Each has a link of its own, and your tables are kept in the browser.

- **Press a window** in the table to raise its blind, lower it or clear it. Those with flowers are given.
- **Press a remark** to light up the blinds that it counts, and to compare its two messages.
- **Compare** any two messages, and **note** where they match or differ, as below.
- **Peek** from a doorstep, by its card or by its house on the plan. You see your own table from there, and never the answer. From 320 pixels wide up, the view of the house is at least 130 high.
- **Hint** says whom to ask, then which blind they force, then why. If you have a blind wrong, it points to that first, and on an upright phone "Which blind?" scrolls to it. Otherwise it favors the pair that's open, as below. A hint counts once for as long as the blinds don't change, however often and in whichever tab you ask for it. After any change to a blind the next one counts, even if Undo or Start over has brought an earlier table back. The count stays with a puzzle even if you start over.

Press `?` for the rules and the keys. None of them puts the focus out of sight. If there's no room to show it beside a peek or a win, the picture takes it. Putting that peek away by Escape or H, or undoing that win, gives it back, unless you've moved it out of the picture yourself. If you've scrolled well away from the focus, a shortcut doesn't scroll back to it, but a key that sets a blind or a note does.

The page follows the browser's font size. From 16 to 24 pixels, in windows from 360 to 1,920 wide, the cards and the pairs take more rows as they need them, and only a phone's row of cards scrolls sideways.

With the browser's forced colors, the blinds that are counted and the remarks that are picked or quoted are filled with its highlight color. The blind that a hint points to has a double frame, and the neighbors whom it names have an outline. A broken remark, or a row that's the same as another, has a dashed frame. The open pair's button and the names of its two rows are filled with the highlight color too. A note is solid, a result that's worked out is in outline, and a note or a pair that clashes has a dashed frame and a "!".

    stet run --watch       # serves it at http://127.0.0.1:8080
    stet test              # runs the tests, some of which need Chromium
    stet test --scripts    # also checks small screens, large text and forced colors
    stet prove             # proves the claims
    stet release           # writes the site to site/dist

It's written in Stet, whose pages are experimental. It has only been tried in Chromium.

## Comparing, and notes

The ten pairs of messages are under the table. Each shows how many remarks speak of it, a pencil if it has notes, and a warning if any of them clash. Press one to open it. A remark opens its pair too, and so do a hint's "Which blind?" and "Why?", unless the hint is about a wrong blind.

The table then picks out the pair's two rows. Under them are a place for a note at each window, and each remark about the pair beside its speaker's view. A phone that's held upright, from 320 by 550 up, scrolls to show all that at once, and "Which blind?" and "Why?" show it with the hint's words and its button. The pair stays open until you open another, or close it by its cross, its own button or Escape. A picked remark goes with it. Escape puts away a peek first, then the pair, and then a hint.

- **A place** goes round blank, "match" and "differ", and a right click goes the other way. The arrows move, M and D make a note, and Backspace clears one. Any place can take a note. A note never sets a blind by itself, and stays when blinds change. The page never writes one.
- **Notes and filled blinds at one window combine,** through chains of any length. A blank place that they settle shows the result, in outline where a note is solid. Nothing is worked out from remarks, or from the rule that no two messages are alike.
- **A window clashes** when no way of filling its empty blinds keeps all its notes. They're all marked, and count for nothing until that's mended. The guide says so ahead of other trouble, though a hint that's showing keeps its place.
- **Fill in from notes** sets every empty blind that the notes and filled blinds force, across all pairs, as one step. It isn't a hint, and it can win the puzzle.
- **A remark's tick or cross heeds the notes,** and so does the guide's count for a picked remark. Peeks, the warning about two same rows, hints and winning go by the blinds alone.
- **A hint favors the pair that's open** when you ask for it, however that came to be open, unless you have a blind wrong or another pair needs fewer neighbors. Then, or if the pair forces no blind, it's the hint that you'd get with none open. Opening or closing a pair afterward changes neither the hint nor the count. At its first stage, a hint about one pair begins "Try another pair." for as long as a different one is open.
- **Changing only notes** neither puts a hint away nor makes the next one count. Each change is a step for Undo and Redo, in order with the blinds, and Start over clears the notes too.
- **Notes are saved** with their puzzle, and other tabs take them up. A puzzle with only notes is begun. Once it's solved, its notes can't change, and no clash is shown.

## Limits

- **A browser's crash may lose the last minute of play.** Saves are in its local storage, which it writes to disk a little later.
- **A save that can't be read opens as new,** with no notice, and for every puzzle. Its text stays in the browser's local storage, under "window-blinds" until the next save, and then under "window-blinds.unread".
- **A tab that's still running a version from before notes drops them when it saves,** for every puzzle. Reload any such tab before you make notes.
- **Start over doesn't ask.** Undo takes it back, until you reload, open another puzzle or change this one in another tab.
- **A hint compares two messages at a time,** so that its reason stays short. A longer argument about three or more can sometimes force a blind with fewer neighbors.
- **"Try another pair." doesn't mean that the open one forces nothing.** It may only need more neighbors than the hint's does, or have been opened after you asked.
- **Below 360 by 640, a long hint can cover the places and the remarks,** which then take a scroll. The pair's two rows still show. With no hint on a screen under 640 high, it's the guide that gives way to an open pair, so the end of its words can take a scroll.
- **A phone on its side is too short** to show all of an open pair at once. With large text, a pair or a hint may not fit on any one screen. On a phone, the guide's words may then scroll in their box, and the guide may wait at the foot of the page during a peek or a win.
- **The letter keys are for Latin layouts.** On the others, use Tab, the arrows and Enter.

## The rules that it keeps

These are proved, of the code that works things out. That the page calls that code at the right times, draws its answers and keeps them in the browser is only tested.

**Puzzles.** The generator isn't proved, so these rules are checked on each puzzle as it's made. What's proved is that a puzzle that breaks one can't pass the check.

- No two messages of the answer use the same full set of blinds.
- Each neighbor sees some of the windows and not all, and speaks at most once of any two messages.
- Every remark is true of the answer, and counts only the windows that its speaker sees.
- There's exactly one answer.

**The table**

- The given blinds never change. Starting over clears all the others, and the notes.
- A full table wins exactly when it keeps the rules.
- Two messages count as looking alike exactly when they're filled in, and the same, at each window in view.

**Notes.** Here, to "finish" the table is to fill its empty blinds in any way that keeps your notes, whatever the remarks say. Notes at a window that clashes are left out.

- Making a note changes no blind and no other note, and setting a blind changes no note.
- No note can be made or cleared while the table is solved. Starting over unsolves it, and so does undoing the winning move.
- A window clashes exactly when no way of filling its empty blinds keeps all its notes. With no notes, nothing clashes.
- Two messages are worked out to match at a window exactly when they'd match however you finished the table. The same goes for differing.
- Filling in sets exactly the empty blinds that would be the same however you finished the table, and changes nothing else. Right notes and right blinds never give a wrong blind.
- A remark gets a tick exactly when it would be true however you finished the table, and a cross exactly when it would always be false. On a full table, each has one or the other.

**Hints.** Here, a blind is "forced" if comparing just two messages settles it.

- There's a hint until the puzzle is solved, whatever you've filled in. If you have a blind wrong, it points to a wrong one. Otherwise it gives an empty blind as the answer has it.
- The remarks that a hint quotes are enough to force its blind, and fewer neighbors would force no blind at all.
- With no blind wrong, a hint is about the open pair exactly when that pair forces a blind and no other pair needs fewer neighbors. Any other hint is the one that you'd get with no pair open.
- Notes make no difference to a hint.
- A hint's first stage begins "Try another pair." exactly when the hint is about one pair and a different one is open.
- At each of its three stages, a hint names everyone whose remark it quotes.
- A hint correctly works out which windows two or more of those neighbors see, and each way that the two messages could differ at the windows that any of them sees. That its sentences state these, and the right blind, is only tested.

**Saves and the count of hints**

- A table that's saved comes back with every blind and every note as it was. Saving keeps the puzzle's count of hints, and that it was once solved.
- Asking again about unchanged blinds never raises the count, whatever has become of the notes. The first hint after a change to a blind raises it by one, up to about four billion. Counting a hint never lowers it.
- Saving one puzzle, or counting a hint for it, changes no other puzzle.
- The code that opens and closes a pair saves nothing, which the compiler checks. That a press which opens or closes one leaves the count alone is only tested.

No proof says that a call ends.

These are only tested:

- The generator comes up with all hundred puzzles, and they stay the same from one build to the next. The page's JavaScript makes the same ones as native code.
- Each neighbor's view is what the trees on the plan leave clear. No window is half hidden, or so near a shadow's edge that a browser's rounding could matter.
- The rest of a hint's words: that they name nobody else, give the right name for each neighbor, and state the overlap, the ways and the conclusion truly. They're compared with a plain model all the way through every puzzle, from three starting tables each, with each pair open and with none. With none open, they're the same words as before hints favored a pair.
- A hint that's showing is about the blinds as they stand, and a picked remark is about the open pair. Each is a `tested claim`, which the tests check after each event.
- That a hint is chosen by the pair that's open when it's asked for, and stays as pairs are opened and closed, against a plain model with two tabs. That its later stages never say "Try another pair."
- That the page shows notes, results and clashes as they were worked out, and no clash once a puzzle is solved. The code that works them out is given only the table and the notes, so it can't give the answer away. It's also compared with a plain model that follows chains.
- Notes with Undo, hints and two tabs, against a plain model. That an open pair can be worked by the keys alone.
- All that the page draws and the guide says. The plan, the cards and every peek are read back on all four streets. A peek shows each window in view as your table has it, and no other.
- What's in sight. test/in_sight.mjs tries hints, wrong blinds and pairs on eleven upright phones from 320 by 550 up, with touch and without. test/focus.mjs presses keys at random on fourteen screens, and looks for the focus after each.
- That the Peek buttons, the pairs and the guide hold their parts with large text, and that the view of the house keeps its size. test/large_text.mjs and test/peeks.mjs drive Chromium itself, since Stet's tabs can't change the font. They use whichever typefaces are installed, and a player's may be wider.
- With forced colors, that each mark and the focus show, that the kinds of note differ, and that the controls' words can be read. test/forced_colors.mjs reads the pixels of the built page, in Chromium's own light and dark palettes. It drives Chromium itself, since Stet's tabs can't force colors.
- Saving to the browser and reading what's already there, undo, links and the keys. A shortcut that's held down acts once, apart from undo and redo.
- Two tabs on one puzzle, including one that has missed the other's saves. It catches up by its next change to the table, or its next hint, at the latest.
- The count of hints on the page, against a plain model, with two tabs on two puzzles. In a save from before hints were counted this way, the next hint counts.

## The code

It's all in site/src, where each view's styles and tests are beside it. Only the scripts that drive Chromium are in test/.

| Part | Files |
|-|-|
| The rules and their proofs | windows, code, remarks, board, notes, column, workings, solver, puzzle, hints, game |
| The streets and their puzzles | sight, streets, generator, address |
| What's said and lit up | wording, advice, commentary, spotlight |
| The state | session, notebook, saves |
| What's scrolled into sight | framing |
| The views | app and desk, and those that they import |

Only a player's marks and notes are saved, and a puzzle is made again from its address. So a change to the generator or the streets would spoil saved tables, and two tests in generator.tests are there to catch one.

The page uses Stet's look, icons, dialog, tabs, tooltips, shortcuts and extra/undo. The table and its notes take their arrow keys from extra/data_table/cells, but leave that package's `Table` and `Grid`. Those are for records to sort, filter and type into, and this is a fixed board of three-way buttons, with the neighbors' views lined up in its footer. The ten pairs are plain buttons and not tabs, since tabs always have one selected, and an open pair isn't a dialog, since the blinds and the hints have to stay in reach. It has no toasts either, since a hint has to stay until it's been used.
