// The notebook, as the browser keeps it for every tab.
import storage
import ./address { Address }
import ./game { Game }
import ./notebook { Notebook }

live slot = storage.slot("window-blinds", Notebook {})

pub live book = @slot.value

pub fn read_again() { @slot.read_again() }

pub fn record(address: Address, game: Game) { @slot.change(it => it.record(address, game)) }

pub fn count_hint(address: Address) { @slot.change(it => it.count_hint(address)) }
