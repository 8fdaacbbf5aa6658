// When each command is accepted, and what it then does. The claims in session.stet use these.
part of session

spec fn Session.accepts(self, asked: Command) -> Bool {
  match asked {
    :play(moves) | :summarize(moves) => @game.known.knows_all(moves)
    :play_latest => @latest is not none
    :define(name, moves) => @game.known.can_define(name, moves)
    :define_latest(name) => @latest is not none and not @game.known.knows(name)
    :forget(name) => @game.known.can_forget(name)
    :teach(some(sleeve)) => not @game.position.effect.is_done(sleeve)
    :teach(none) => not @game.is_won()
    :aim(request) => aim.is_possible(@game, request)
    :undo => not @game.turns.is_empty()
    :muddle_as(typed) => muddles.is_allowed(@game.known.dealt, typed)
    :look | :restart | :muddle | :help | :quit => true
  }
}

// What each command does, if it's accepted.
spec fn Session.has_obeyed(self, earlier: Session, asked: Command) -> Bool {
  game = earlier.game
  keeps_latest = @latest == earlier.latest
  @is_over == (earlier.is_over or asked is :quit) and match asked {
    :play(moves) => @game.has_played(game, moves) and @latest == moves
    :play_latest => earlier.latest is some(moves) and @game.has_played(game, moves) and keeps_latest
    :summarize(moves) => identical(@game, game) and @latest == moves
    :define(name, moves) => @has_named(earlier, name, moves)
    :define_latest(name) => earlier.latest is some(moves) and @has_named(earlier, name, moves)
    :forget(name) => @has_forgotten(earlier, name)
    :teach(wanted) => identical(@game, game) and @has_lesson_ready(wanted)
    :aim(request) => identical(@game, game) and @has_aim_ready(request)
    :undo => @game.has_undone(game) and keeps_latest
    :restart => @game.has_restarted(game) and keeps_latest
    :muddle => @game.has_new_muddle(game) and keeps_latest
    :muddle_as(typed) => @game.has_typed_muddle(game, typed) and keeps_latest
    :look | :help | :quit => identical(@game, game) and keeps_latest
  }
}

spec fn Session.has_named(self, earlier: Session, name: Str, moves: [Move]) -> Bool {
  @game.known.has_learned(earlier.game.known, name, moves)
    and @game.differs_only_in_book(earlier.game)
    and @latest == earlier.latest
}

spec fn Session.has_forgotten(self, earlier: Session, name: Str) -> Bool {
  was_used = earlier.latest is some(moves) and any move in moves { move.name == name }
  @game.known.has_forgotten(earlier.game.known, name)
    and @game.differs_only_in_book(earlier.game)
    and if was_used { @latest is none } else { @latest == earlier.latest }
}

// The latest moves are the shortest lesson for the sleeve that was wanted, or else for the easiest.
spec fn Session.has_lesson_ready(self, wanted: Sleeve?) -> Bool {
  @latest is some(moves) and any sleeve in all_sleeves {
    lesson.teaches(@game, moves, sleeve)
      and lesson.is_shortest(@game, moves, sleeve)
      and if wanted is none { lesson.is_easiest(@game, moves, sleeve) } else { wanted == sleeve }
  }
}

// The latest moves are the three parts of the best aim.
spec fn Session.has_aim_ready(self, asked: Request) -> Bool {
  @latest is some(moves)
    and any aimed: Aim { aimed.is_best(@game, asked) and moves == aimed.sequence() }
}
