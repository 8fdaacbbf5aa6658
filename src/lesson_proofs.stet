// Why a search of the different effects of one move covers every sequence that could be typed.
part of lesson

// An effect that changes nothing needn't be among the choices.
spec fn offers(choices: [Choice], effect: Arrangement) -> Bool {
  effect == dressed() or any choice in choices { choice.effect == effect }
}

spec fn offers_every_move(effects: [Arrangement], known: Book) -> Bool {
  every move: Move {
    if known.knows(move.name) {
      effect_in(known, move) == dressed() or effects.has(effect_in(known, move))
    }
  }
}

// The same moves as a route, without those that change nothing.
spec fn rival_of(known: Book, effects: [Arrangement], moves: [Move]) -> Rival {
  last = moves.last() else return Rival { route: [] }
  extended(rival_of(known, effects, moves[..moves.size - 1]), effects, effect_in(known, last))
}

proof fn moves_make_a_route(
  known: Book,
  effects: List<Arrangement>,
  start: Arrangement,
  moves: [Move],
) {
  require effects.size <= longest_list
  require offers_every_move(effects, known) and known.knows_all(moves)

  spec route = rival_of(known, effects, moves).route
  claim route.size <= moves.size and every choice in route { choice < effects.size }
  claim search.followed(start, effects, route) == performed(start, known.spelled_out(moves))

  if moves.last() is some(last) {
    earlier = moves[..moves.size - 1]
    moves_make_a_route(known, effects, start, earlier)
    one_more_move(known, start, earlier, last)
    prove earlier + [last] == moves
    arrangement.dressed_changes_nothing(performed(start, known.spelled_out(earlier)))
  }
}

proof fn wriggle_is_offered(known: Book, effects: [Arrangement], wriggle: Arrangement) {
  require offers_every_move(effects, known) and book.are_all_dealt([wriggle], known.dealt)
  claim wriggle == dressed() or effects.has(wriggle)

  book.has_move_for(known, wriggle)
  prove performed(dressed(), [wriggle]) == wriggle
}

proof fn way_back_is_a_route(playing: Game, effects: [Arrangement], goal: [Sleeve]) {
  require effects.size <= longest_list and offers_every_move(effects, playing.known)

  spec way_back = search.rival_of_wriggles(effects, retraced(playing.position.wriggles))
  claim search.is_route(way_back.route, playing.position.effect, effects, goal)

  game.can_always_be_won(playing)
  prove every wriggle in retraced(playing.position.wriggles) {
    wriggle == dressed() or effects.has(wriggle)
  } by {
    wriggle_is_offered(playing.known, effects, wriggle)
  }

  search.wriggles_make_a_route(
    effects,
    playing.position.effect,
    retraced(playing.position.wriggles),
  )
}
