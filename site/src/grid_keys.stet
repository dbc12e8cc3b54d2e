// The keys of a grid of buttons, which the blinds and the places for notes both are.
import extra/data_table/cells { Cell }
import ./framing

// Acts on a key that's pressed at one cell. If it stands for an entry, that's made there, and if
// it's one that moves, the focus goes to another cell. Any other key is left for the shortcuts.
pub fn press<Entry>(
  key: KeyEvent,
  here: Cell,
  last: Cell,
  entry_for: fn(Str) -> Entry?,
  make: fn(Entry),
  id_at: fn(Cell) -> HtmlName,
) {
  if key.ctrl or key.meta or key.alt { return }
  if entry_for(key.key) is some(entry) {
    make(entry)
    framing.show_focus()
  } else {
    move = cells.move_for(key.key, false, false) else return

    // A page is the whole grid.
    Window.focus(id_at(here.after(move, last, last.line + 1)))
  }

  key.prevent_default()
}
