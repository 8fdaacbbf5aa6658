// Finds everywhere that the dealt wriggles can move a target, and the simplest set-up for each.
import ./arrangement { dressed }
import ./book { Book }
import ./choice {
  Choice, choices_for, combined_effect, combined_in_two_parts, covers, effect_in, prefers_forwards,
}
import ./notation { Move }
import ./target { Target, moved_in_two_parts }

pub type SetUps = Map<Target, List<Move>>

spec fn is_wriggle(known: Book, move: Move) -> Bool {
  any wriggle in known.dealt { wriggle.name == move.name }
}

pub spec fn is_set_up(known: Book, moves: [Move]) -> Bool {
  every move in moves { is_wriggle(known, move) }
}

pub spec fn counts(moves: [Move]) -> Int { moves.sum(move => move.times) }

// The simplest set-up has the fewest moves, and then the smallest sum of counts.
spec fn is_as_simple(moves: [Move], rival: [Move]) -> Bool {
  moves.size < rival.size or moves.size == rival.size and counts(moves) <= counts(rival)
}

// Each set-up leads from the start to its target.
spec fn are_sound(found: SetUps, known: Book, start: Target) -> Bool {
  every target, moves in found {
    is_set_up(known, moves)
      and start.after(combined_effect(known, moves)) == target
      and every move in moves { prefers_forwards(known, move) }
  }
}

// Where the rival leads has been found, by a set-up that's at least as simple.
spec fn has_match_for(found: SetUps, known: Book, start: Target, rival: [Move]) -> Bool {
  found.get(start.after(combined_effect(known, rival))) is some(moves)
    and is_as_simple(moves, rival)
}

pub spec fn are_simplest(found: SetUps, known: Book, start: Target) -> Bool {
  are_sound(found, known, start) and every rival: List<Move> {
    if is_set_up(known, rival) { has_match_for(found, known, start, rival) }
  }
}

pub fn count_sum(moves: [Move]) -> Int {
  claim result == counts(moves)

  moves.sum(move => move.times)
}

// The search is breadth first, and a target waits again whenever its set-up is improved.
pub fn simplest(known: Book, start: Target) -> SetUps {
  claim are_simplest(result, known, start)

  choices = wriggle_choices(known)
  var found = Map<Target, List<Move>>(), waiting = Deque.of([start])
  found[start] = []
  while waiting.pop_front() is some(from) {
    invariant are_sound(found, known, start)
      and found.get(start) is some(first)
      and first.is_empty()
    invariant every target: Target { waiting.has(target) or is_settled(found, target, choices) }

    moves = found[from]
    for at, choice in choices {
      invariant are_sound(found, known, start)
        and found.get(start) is some(first)
        and first.is_empty()
      invariant found.get(from) == moves and is_settled(found, from, choices[..at])
      invariant every other: Target {
        other == from or waiting.has(other) or is_settled(found, other, choices)
      }

      target = from.after(choice.effect)
      if found.get(target) is some(best) and not improves_on(best, moves, choice.move) { continue }
      proof combined_in_two_parts(known, moves, [choice.move])
      proof moved_in_two_parts(start, combined_effect(known, moves), choice.effect)
      found[target] = moves + [choice.move]
      waiting.push_back(target)
    }
  }

  prove every rival: List<Move> {
    if is_set_up(known, rival) { has_match_for(found, known, start, rival) }
  } by {
    settled_has_every_match(found, known, start, choices, rival)
  }

  found
}

spec fn covers_wriggles(choices: [Choice], known: Book) -> Bool {
  every move: Move {
    if is_wriggle(known, move) { covers(choices, known, move) }
  }
}

fn wriggle_choices(known: Book) -> List<Choice> {
  claim every choice in result {
    is_wriggle(known, choice.move) and choice.is_in(known) and prefers_forwards(known, choice.move)
  }

  claim covers_wriggles(result, known)

  var choices = List<Choice>()
  for at, wriggle in known.dealt {
    invariant every move: Move {
      if any done in known.dealt[..at] { done.name == move.name } { covers(choices, known, move) }
    }

    choices.append(choices_for(known, wriggle.name))
  }

  choices
}

// Whether the moves and one more are simpler than the best so far.
fn improves_on(best: [Move], moves: [Move], next: Move) -> Bool {
  claim result == not is_as_simple(best, moves + [next])

  if moves.size + 1 != best.size { return moves.size + 1 < best.size }
  count_sum(moves) + next.times < count_sum(best)
}

// One more move from this target leads nowhere new, and to no simpler set-up.
spec fn is_settled(found: SetUps, from: Target, choices: [Choice]) -> Bool {
  moves = found.get(from) else return true
  every choice in choices {
    found.get(from.after(choice.effect)) is some(best) and is_as_simple(best, moves + [choice.move])
  }
}

proof fn settled_has_every_match(
  found: SetUps,
  known: Book,
  start: Target,
  choices: [Choice],
  rival: [Move],
) {
  require found.get(start) is some(first) and first.is_empty()
  require every target: Target { is_settled(found, target, choices) }
  require covers_wriggles(choices, known) and is_set_up(known, rival)
  claim has_match_for(found, known, start, rival)

  if rival.last() is some(last) {
    earlier = rival[..rival.size - 1]
    from = start.after(combined_effect(known, earlier))
    settled_has_every_match(found, known, start, choices, earlier)
    combined_in_two_parts(known, earlier, [last])
    prove earlier + [last] == rival
    moved_in_two_parts(start, combined_effect(known, earlier), effect_in(known, last))
    prove covers(choices, known, last) and is_settled(found, from, choices)
    prove from.after(dressed()) == from
  }
}
