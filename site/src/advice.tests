import random
import ./address { Address }
import ./generator

// Players who have skipped ahead reach tables that the hints alone never would.
test "every reason is short enough to read, in every puzzle" {
  set_time_limit(120s)
  street = Street.all[each(0..4)]
  var rng = random.new(1)
  for number in 1..=address.codes_per_street {
    var game = Game(generator.generate(Address { street, number }))
    for blind in rng.sample(game.board.blinds(), rng.below(6)) {
      game.mark(blind, board.mark_for(game.puzzle.answer.is_raised(blind)))
    }

    while game.hint() is some(:lead(lead)) {
      reason = advise(:lead(lead), :why, game, street)
      expect reason.size < 330 and not reason.contains(" ,") and not reason.contains(" .")
      game.mark(lead.step.blind, board.mark_for(lead.step.is_raised))
    }

    expect game.is_solved()
  }
}
