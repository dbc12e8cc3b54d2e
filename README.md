# A Code of Window Blinds

A logic puzzle in HTML and SVG. An old woman signals five messages by raising different blinds. Trees hide some of her windows from each neighbor, and the neighbors remark on which messages look the same to them, and which differ by one or two blinds. From that and a few known blinds, you fill in her whole code.

There are a hundred puzzles, on four streets whose houses have four to seven windows. Each has a link of its own, and your tables are kept in the browser.

- **Press a window** in the table to raise its blind, lower it or clear it. Those with flowers are given.
- **Press a remark** to light up the blinds that it counts, and to see who else speaks of the same two messages.
- **Peek** from a doorstep, by its card or by its house on the plan. You see your own table from there, and never the answer.
- **Hint** says whom to ask, then which blind they force, then why. If you have a blind wrong, it points to that first. The count of hints stays with a puzzle even if you start over.

Press `?` for the rules and the keys.

    stet run --watch    # serves it at http://127.0.0.1:8080
    stet test           # runs the tests, a few of which need Chromium
    stet prove          # proves the claims
    stet release        # writes the site to site/dist

It's written in Stet, whose pages are experimental. It has only been tried in Chromium.

## The rules that it keeps

These are proved:

- No two messages of a puzzle's answer use the same full set of blinds.
- A remark counts the windows in its speaker's view, and nothing at any other window can make it true or false. Every remark is true of the answer.
- A puzzle has exactly one answer. The generator isn't proved, so each puzzle is checked as it's made, and the proof is that no other kind passes the check.
- The given blinds never change, and a full table wins exactly when it keeps the rules.
- A remark is only judged kept, or broken, if it would be however the table was finished.
- There's a hint until the puzzle is solved, whatever you've filled in and in whatever order. A blind that it calls wrong is wrong, and one that it fills in is right.
- The neighbors that a hint picks are enough to force its blind, and no smaller group lets the solver force any blind. The solver reasons as a person would, about two messages at a time. Someone who juggles three or more at once may sometimes manage with fewer neighbors.

These are only tested:

- The generator comes up with all hundred puzzles, and they stay the same from one build to the next.
- Each neighbor's view is what the trees on the plan leave clear, and no window is half hidden.
- All that the page draws and says, including the names and the reasons in a hint, and that a peek shows only the windows in view.
- Saving, undo, links, the keys, and two tabs on one puzzle.

## The code

It's all in site/src, where each view's styles and tests are beside it.

| Part | Files |
|-|-|
| The rules and their proofs | windows, code, remarks, board, solver, puzzle, hints, game |
| The streets and their puzzles | sight, streets, generator, address |
| What's said and lit up | wording, advice, commentary, spotlight |
| The state | session, notebook, saves |
| The views | app and desk, and those that they import |

Only a player's marks are saved, and a puzzle is made again from its address. So a change to the generator or the streets would spoil saved tables, and a test in generator.tests is there to catch one.

The page uses Stet's look, icons, dialog, tabs, tooltips, shortcuts and extra/undo. The table takes its arrow keys from extra/data_table/cells, but leaves that package's `Table` and `Grid`. Those are for records to sort, filter and type into, and this is a fixed board of three-way buttons, with the neighbors' views lined up in its footer. It has no toasts either, since a hint has to stay until it's been used.
