// Finds everywhere that the dealt wriggles can move a target, and the simplest set-up for each.
import ./book { Book }
import ./choice { choices_for }
import ./notation { Move }
import ./target { Target }

pub type SetUps = Map<Target, List<Move>>

pub fn count_sum(moves: [Move]) -> Int { moves.sum(move => move.times) }

// The simplest set-up has the fewest moves, and then the smallest sum of counts.
pub fn simplest(known: Book, start: Target) -> SetUps {
  choices = known.dealt.flat_map(wriggle => choices_for(known, wriggle.name))
  var found = Map<Target, List<Move>>(), waiting = Deque.of([start])
  found[start] = []
  while waiting.pop_front() is some(from) {
    moves = found[from]
    for choice in choices {
      target = from.after(choice.effect)
      if found.get(target) is some(best) and not improves_on(best, moves, choice.move) { continue }
      found[target] = moves + [choice.move]
      waiting.push_back(target)
    }
  }

  found
}

// Whether the moves and one more are simpler than the best so far.
fn improves_on(best: [Move], moves: [Move], next: Move) -> Bool {
  if moves.size + 1 != best.size { return moves.size + 1 < best.size }
  count_sum(moves) + next.times < count_sum(best)
}
