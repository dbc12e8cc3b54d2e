// Helpers for the tests that put a save in the browser, or read one back.
import json
import test_tabs { BrowserTab, open_blank_tab }
import ./address { Address }
import ./notebook { Notebook }

// This is written out, and not taken from saves.stet, since people's saves are under it.
pub const save_key = "window-blinds"

pub fn open_with_save(text: Str?, browser: Str = "tab") -> BrowserTab {
  tab = open_blank_tab(browser: browser)
  tab.store(:local, save_key, text)
  tab.visit("/")
  tab
}

// Opens an old save, which has just this entry for the first puzzle.
pub fn open_with_entry(entry: Str) -> BrowserTab {
  open_with_save(`{"entries":{"blossom-1":` + entry + `},"latest":{"street":"blossom","number":1}}`)
}

pub fn saved_hints(tab: BrowserTab, address: Address) -> Int {
  json.decode<Notebook>(tab.stored(:local, save_key) else "\{}").entry(address).hints
}

// The player does these steps in another tab, and this one doesn't hear of them. That happens to a
// tab that's frozen, or that Back brings out of the cache.
pub fn miss_steps(tab: BrowserTab, steps: [Text]) {
  other = open_with_save(tab.stored(:local, save_key), browser: "other")
  for step in steps { other.click(step) }
  tab.store(:local, save_key, other.stored(:local, save_key), is_heard: false)
}
