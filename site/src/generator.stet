// Makes up puzzles. It only proposes them, and `Puzzle.of` decides whether they're sound.
import random { Rng }
import ./address { Address }
import ./board { Board, Width }
import ./code { Blind, Code, Message, message_count }
import ./hints
import ./puzzle { Puzzle }
import ./remarks { Remark }
import ./solver
import ./windows { Windows }

const max_remarks_each = 4

// A street's puzzles never need more than `largest_group` neighbors at once, and have at least
// `overlaps` steps that need more than one.
data Recipe { spare_givens: Int, largest_group: Int, overlaps: Int }

fn recipe_for(address: Address) -> Recipe {
  (largest_group, overlaps) = match address.street {
    :blossom => (2, 1)
    :linden => (2, 2)
    :maple => (3, 4)
    :juniper => (3, 6)
  }

  // A street's later puzzles give less away.
  Recipe { spare_givens: 3 - address.number / 9, largest_group, overlaps }
}

// The same address always gives the same puzzle.
pub fn generate(address: Address) -> Puzzle {
  var rng = random.stream(Int(address.street), address.number)
  recipe = recipe_for(address)
  views = address.street.views()
  loop {
    puzzle = draft(edit rng, views, address.street.width, recipe) else continue
    if meets_recipe(puzzle, recipe) { return puzzle }
  }
}

fn draft(edit rng: Rng, views: [Windows], width: Width, recipe: Recipe) -> Puzzle? {
  answer = pick_answer(edit rng, width)
  givens = pick_givens(edit rng, answer, width, recipe.spare_givens)
  var said = remarks.true_remarks(answer, views)
  if not solver.solve(givens, said).is_full() { return none }

  rng.shuffle(edit said)
  drop_needless(edit said, givens)
  said.sort_by(remark => (remark.speaker, Int(remark.pair.first), Int(remark.pair.second)))
  Puzzle.of(views, said, givens, answer)
}

// Each message has some blinds up and some down, so that it looks like a signal.
fn pick_answer(edit rng: Rng, width: Width) -> Code {
  rows = rng.sample(List.filled_by(windows.first(width) - 1, index => u8(index + 1)), message_count)
  var answer = code.all_lowered
  for index, row in rows { answer.rows[index] = row }
  answer
}

// Remarks only compare messages, so each window needs a given blind to say which way is up.
fn pick_givens(edit rng: Rng, answer: Code, width: Width, spare: Int) -> Board {
  var givens = Board(width)
  var chosen = List.filled_by(width, window => Blind { message: pick_message(edit rng), window })
  chosen.extend(rng.sample(givens.blinds().filter(blind => not chosen.has(blind)), spare))
  for blind in chosen { givens.set(blind, board.mark_for(answer.is_raised(blind))) }
  givens
}

fn pick_message(edit rng: Rng) -> Message { Message.all[rng.below(message_count)] }

// Drops each remark that the solver can do without.
fn drop_needless(edit said: List<Remark>, givens: Board) {
  for index in reverse 0..said.size {
    remark = said.swap_remove(index)
    if not solver.solve(givens, said).is_full() { said.push(remark) }
  }
}

fn meets_recipe(puzzle: Puzzle, recipe: Recipe) -> Bool {
  for speaker in 0..puzzle.views.size {
    count = puzzle.remarks.count(remark => remark.speaker == speaker)
    if count == 0 or count > max_remarks_each { return false }
  }

  // Two messages that look the same are the easiest way in.
  if not puzzle.remarks.any(remark => remark.count == 0) { return false }

  leads = hints.walk_through(puzzle.givens, puzzle.remarks)
  leads.all(lead => lead.size() <= recipe.largest_group)
    and leads.count(lead => lead.size() > 1) >= recipe.overlaps
}
