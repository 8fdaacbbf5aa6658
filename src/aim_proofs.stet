// Why a set-up, a trick and the put back fix a sleeve just when the trick hits the moved target.
part of aim

proof fn put_back_undoes(known: Book, moves: [Move]) {
  claim combined_effect(known, undoing(moves)) == combined_effect(known, moves).backwards()

  if moves.last() is some(last) {
    earlier = moves[..moves.size - 1]
    put_back_undoes(known, earlier)
    choice.flipping_undoes(known, last)
    combined_in_two_parts(known, earlier, [last])
    combined_in_two_parts(
      known,
      [Move { ..last, is_backwards: not last.is_backwards }],
      undoing(earlier),
    )
    arrangement.backwards_reverses_the_order(
      combined_effect(known, earlier),
      effect_in(known, last),
    )
  }
}

proof fn put_back_is_known(known: Book, moves: [Move]) {
  require is_set_up(known, moves)
  claim known.knows_all(moves) and known.knows_all(undoing(moves))

  if moves.size > 0 { put_back_is_known(known, moves[..moves.size - 1]) }
}

spec fn Aim.target(self, game: Game) -> Target {
  Target.of(game.position.effect, @sleeve).after(combined_effect(game.known, @set_up))
}

proof fn works_if_it_hits(aim: Aim, game: Game) {
  require is_set_up(game.known, aim.set_up)
  claim aim.works(game)
    == (game.known.knows(aim.trick.name)
      and not game.position.effect.is_done(aim.sleeve)
      and aim.target(game).is_hit_by(effect_in(game.known, aim.trick)))

  known = game.known
  before = game.position.effect
  put_back_is_known(known, aim.set_up)
  prove aim.sequence()[aim.set_up.size] == aim.trick
  prove known.knows_all(aim.sequence()) == known.knows(aim.trick.name)
  put_back_undoes(known, aim.set_up)
  combined_in_two_parts(known, aim.set_up, [aim.trick])
  combined_in_two_parts(known, aim.set_up + [aim.trick], undoing(aim.set_up))
  trick.performed_as_one(before, known.spelled_out(aim.sequence()))
  target.set_up_moves_the_target(
    Target.of(before, aim.sleeve),
    combined_effect(known, aim.set_up),
    effect_in(known, aim.trick),
  )
  target.hit_fixes_and_keeps(before, aim.sleeve, combined_effect(known, aim.sequence()))
}

// What's been found is as simple as this set-up with any of the choices that hit its target.
spec fn matches_hits(found: Aim?, moved: Target, set_up: List<Move>, choices: [Choice]) -> Bool {
  every choice in choices {
    if moved.is_hit_by(choice.effect) {
      found is some(aim) and aim.is_as_simple_as(Aim { ..aim, set_up, trick: choice.move })
    }
  }
}

// Whatever works, the search tries something that hits the same target and is at least as simple.
proof fn rival_is_matched(
  rival: Aim,
  found: Aim?,
  game: Game,
  candidate: Candidate,
  reachable: SetUps,
) {
  require rival.works(game) and rival.trick.name == candidate.name and candidate.is_in(game.known)
  require set_ups.are_simplest(reachable, game.known, Target.of(game.position.effect, rival.sleeve))
  require every moved, set_up in reachable { matches_hits(found, moved, set_up, candidate.choices) }
  claim found is some(aim) and aim.is_as_simple_as(rival)

  works_if_it_hits(rival, game)
  target.doing_nothing_misses(
    game.position.effect,
    rival.sleeve,
    combined_effect(game.known, rival.set_up),
  )
  prove choice.covers(candidate.choices, game.known, rival.trick)
}
