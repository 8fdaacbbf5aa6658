// Why a search of the different effects of one move covers every sequence that could be typed.
part of lesson

// An effect that changes nothing needn't be among the choices.
spec fn offers(choices: [Choice], effect: Arrangement) -> Bool {
  effect == dressed() or any choice in choices { choice.effect == effect }
}

spec fn offers_every_move(effects: [Arrangement], known: Book) -> Bool {
  every move: Move {
    if known.knows(move.name) { can_take(effects, effect_in(known, move)) }
  }
}

// To the search, each move is one step, however many wriggles it stands for.
spec fn steps_of(known: Book, moves: [Move]) -> [Arrangement] {
  moves.map(move => effect_in(known, move))
}

proof fn steps_do_the_same(known: Book, start: Arrangement, moves: [Move]) {
  claim performed(start, steps_of(known, moves)) == start.then(combined_effect(known, moves))

  if moves.last() is some(last) {
    earlier = moves[..moves.size - 1]
    steps_do_the_same(known, start, earlier)
    prove steps_of(known, moves)[..earlier.size] == steps_of(known, earlier)
    combined_in_two_parts(known, earlier, [last])
    arrangement.then_is_associative(start, combined_effect(known, earlier), effect_in(known, last))
  }
}

proof fn wriggle_is_offered(known: Book, effects: [Arrangement], wriggle: Arrangement) {
  require offers_every_move(effects, known) and book.are_all_dealt([wriggle], known.dealt)
  claim can_take(effects, wriggle)

  book.has_move_for(known, wriggle)
  prove performed(dressed(), [wriggle]) == wriggle
}
