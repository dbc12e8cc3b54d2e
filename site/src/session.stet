// The state of the puzzle that's open. It starts over whenever another one is opened.
import ./board { Mark }
import ./code { Blind }
import ./game { Game }
import ./generator { Address }

pub helper session(address: Address) {
  pub live street = address.street
  pub var game = Game(generator.generate(address))

  pub fn mark(blind: Blind, mark: Mark) { @game.mark(blind, mark) }
}
