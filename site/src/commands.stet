// What the keys and the toolbar can do. The help lists the keys from here, so it can't go stale.
import widgets/shortcuts { Command }

pub type Action = hint | peek | dismiss | undo | redo | choose | help

// Whether it goes on while its key is held down. A hint that did would give the whole answer away.
pub fn Action.repeats(self) -> Bool { self is :undo | :redo }

pub const commands: List<Command<Action>> = [
  Command { id: :hint, label: "Ask for a hint, or for more of it", keys: "h" },
  Command { id: :peek, label: "Peek from the next doorstep", keys: "p" },
  Command { id: :dismiss, label: "Put away a peek, an open pair or a hint", keys: "escape" },
  Command { id: :undo, label: "Undo", keys: "mod+z" },
  Command { id: :redo, label: "Redo", keys: "mod+shift+z" },
  Command { id: :choose, label: "Choose a code", keys: "c" },
  Command { id: :help, label: "How to play", keys: "?" },
]
