// The different things that one move can do, for a search to choose from.
import ./arrangement { Arrangement, dressed }
import ./book { Book }
import ./notation { Move, Times }
import ./trick { performed, repetitions, retraced }

pub data Choice { move: Move, effect: Arrangement }

pub spec fn combined_effect(known: Book, moves: [Move]) -> Arrangement {
  performed(dressed(), known.spelled_out(moves))
}

pub spec fn effect_in(known: Book, move: Move) -> Arrangement { combined_effect(known, [move]) }

// It's only written backwards if that does something else.
pub spec fn prefers_forwards(known: Book, move: Move) -> Bool {
  not move.is_backwards
    or effect_in(known, move) != effect_in(known, Move { ..move, is_backwards: false })
}

pub spec fn Choice.is_in(self, known: Book) -> Bool {
  known.knows(@move.name) and @effect == effect_in(known, @move)
}

spec fn Choice.is_for(self, known: Book, name: Str) -> Bool {
  @move.name == name and @is_in(known) and prefers_forwards(known, @move)
}

// The move changes nothing, or else some choice does the same with a count that's no higher.
pub spec fn covers(choices: [Choice], known: Book, move: Move) -> Bool {
  effect_in(known, move) == dressed() or any choice in choices {
    choice.effect == effect_in(known, move) and choice.move.times <= move.times
  }
}

pub spec fn are_choices_for(choices: [Choice], known: Book, name: Str) -> Bool {
  (every choice in choices { choice.is_for(known, name) }) and every move: Move {
    if move.name == name { covers(choices, known, move) }
  }
}

// Each different thing that one move of a wriggle or trick can do, written in its simplest way.
pub fn choices_for(known: Book, name: Str) -> List<Choice> {
  claim are_choices_for(result, known, name)

  var choices = List<Choice>(), times = 1
  loop {
    invariant every choice in choices { choice.is_for(known, name) and choice.move.times < times }
    invariant every move: Move {
      if move.name == name and move.times < times { covers(choices, known, move) }
    }

    forwards = Move { name, times }
    effect = known.effect_of(forwards)
    if effect == dressed() { break }
    add_if_new(edit choices, known, forwards, effect)
    proof flipping_undoes(known, forwards)
    add_if_new(edit choices, known, Move { ..forwards, is_backwards: true }, effect.backwards())
    times += 1
  }

  prove every move: Move {
    if move.name == name { covers(choices, known, move) }
  } by {
    counts_wrap_around(known, move, times, choices)
  }

  choices
}

fn add_if_new(edit choices: List<Choice>, known: Book, move: Move, effect: Arrangement) {
  proved require known.knows(move.name) and effect == effect_in(known, move)
  proved require every choice in choices { choice.move.times <= move.times }
  claim covers(choices, known, move)
  claim every other: Move {
    if covers(old choices, known, other) { covers(choices, known, other) }
  }

  claim every choice in choices {
    (old choices).has(choice)
      or choice.move == move
        and choice.is_in(known)
        and every earlier in old choices { earlier.effect != choice.effect }
  }

  if choices.all(choice => choice.effect != effect) { choices.push(Choice { move, effect }) }
}

// If doing a move `period` times changes nothing, the lower counts are all that it has.
proof fn counts_wrap_around(known: Book, move: Move, period: Times, choices: [Choice]) {
  require effect_in(known, Move { name: move.name, times: period }) == dressed()
  require every lower: Move {
    if lower.name == move.name and lower.times < period { covers(choices, known, lower) }
  }

  decreases move.times
  claim covers(choices, known, move)

  forwards = known.wriggles_named(move.name)
  once = if move.is_backwards { retraced(forwards) } else { forwards }
  trick.repeated_retracing_undoes(dressed(), forwards, period)
  if move.times > period {
    shorter = Move { ..move, times: move.times - period }
    counts_wrap_around(known, shorter, period, choices)
    trick.repetitions_add_up(once, period, shorter.times)
    trick.performed_in_two_parts(
      dressed(),
      repetitions(once, period),
      repetitions(once, shorter.times),
    )
  }
}

pub proof fn combined_in_two_parts(known: Book, first: [Move], second: [Move]) {
  claim combined_effect(known, first + second)
    == combined_effect(known, first).then(combined_effect(known, second))

  spelled_in_two_parts(known, first, second)
  trick.performed_in_two_parts(dressed(), known.spelled_out(first), known.spelled_out(second))
  trick.performed_as_one(combined_effect(known, first), known.spelled_out(second))
}

proof fn spelled_in_two_parts(known: Book, first: [Move], second: [Move]) {
  claim known.spelled_out(first + second) == known.spelled_out(first) + known.spelled_out(second)

  if second.size > 0 {
    spelled_in_two_parts(known, first, second[..second.size - 1])
  }
}

pub proof fn flipping_undoes(known: Book, move: Move) {
  claim effect_in(known, Move { ..move, is_backwards: not move.is_backwards })
    == effect_in(known, move).backwards()

  once = known.wriggles_named(move.name)
  there = repetitions(once, move.times)
  back = repetitions(retraced(once), move.times)
  prove known.spelled_out([Move { ..move, is_backwards: false }]) == there
  prove known.spelled_out([Move { ..move, is_backwards: true }]) == back
  trick.repeated_retracing_undoes(dressed(), once, move.times)
  trick.performed_as_one(performed(dressed(), there), back)
  arrangement.only_backwards_undoes(performed(dressed(), there), performed(dressed(), back))
  arrangement.only_backwards_undoes(performed(dressed(), back), performed(dressed(), there))
}
