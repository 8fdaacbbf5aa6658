// Works out a trick that fixes one sleeve and keeps those that are done.
part lesson_proofs

import ./arrangement { Arrangement, Sleeve, all_sleeves, dressed }
import ./book { Book }
import ./choice { Choice, choices_for, combined_effect, combined_in_two_parts, effect_in }
import ./game { Game, can_always_be_won }
import ./notation { Move }
import ./picture
import ./search { can_take }
import ./summary
import ./trick { performed, retraced }

pub data Lesson { sleeve: Sleeve, kept: List<Sleeve>, moves: List<Move> }

// The octopus knows the moves, and their wriggles, done one at a time, leave these sleeves done.
spec fn fixes(game: Game, moves: [Move], sleeves: [Sleeve]) -> Bool {
  after = performed(game.position.effect, game.known.spelled_out(moves))
  game.known.knows_all(moves) and every sleeve in sleeves { after.is_done(sleeve) }
}

// A lesson promises to keep exactly the sleeves that are done, and does all that it promises.
pub spec fn Lesson.is_honest(self, game: Game) -> Bool {
  fixes(game, @moves, @kept + [@sleeve])
    and every sleeve in all_sleeves { @kept.has(sleeve) == game.position.effect.is_done(sleeve) }
}

// The moves fix a sleeve that isn't done, and keep all those that are.
pub spec fn teaches(game: Game, moves: [Move], sleeve: Sleeve) -> Bool {
  before = game.position.effect
  after = performed(before, game.known.spelled_out(moves))
  game.known.knows_all(moves)
    and not before.is_done(sleeve)
    and after.is_done(sleeve)
    and every kept in all_sleeves {
      if before.is_done(kept) { after.is_done(kept) }
    }
}

// No sequence that the player could type does it in fewer moves, whatever its counts and tricks.
pub spec fn is_shortest(game: Game, moves: [Move], sleeve: Sleeve) -> Bool {
  every rival: List<Move> {
    if teaches(game, rival, sleeve) { moves.size <= rival.size }
  }
}

// Any other sleeve takes more moves, or else as many and has a higher number.
pub spec fn is_easiest(game: Game, moves: [Move], sleeve: Sleeve) -> Bool {
  every other in all_sleeves {
    every rival: List<Move> {
      if teaches(game, rival, other) {
        moves.size < rival.size or moves.size == rival.size and sleeve <= other
      }
    }
  }
}

// The moves are as few as they can be, and may use the player's own tricks.
pub fn for_sleeve(game: Game, sleeve: Sleeve) -> Lesson {
  claim result.sleeve == sleeve and result.is_honest(game)
  claim is_shortest(game, result.moves, sleeve)

  kept = game.position.effect.done_sleeves()
  Lesson { sleeve, kept, moves: fewest_moves(game, kept + [sleeve]) }
}

// Returns none if every sleeve is done.
pub fn easiest(game: Game) -> Lesson? {
  claim (result is none) == every sleeve in all_sleeves { game.position.effect.is_done(sleeve) }
  claim if result is some(lesson) {
    not game.position.effect.is_done(lesson.sleeve) and lesson.is_honest(game)
  }

  claim if result is some(lesson) { is_easiest(game, lesson.moves, lesson.sleeve) }

  undone = all_sleeves.filter(sleeve => not game.position.effect.is_done(sleeve))
  lessons = undone.map(sleeve => for_sleeve(game, sleeve))
  lessons.min_by(lesson => lesson.moves.size)
}

// Gives the trick and its promise, and shows how the arms that matter get home.
pub fn Lesson.explained(self, game: Game) -> List<Text> {
  @explained_with(["  {notation.written(@moves)}"], game)
}

// The same, for a caller that lays out the moves itself.
pub fn Lesson.explained_with(self, move_lines: [Text], game: Game) -> List<Text> {
  position = game.position.effect
  var effect = dressed()
  var stops: List<(Text, Arrangement)> = [("now", position)]
  for move in @moves {
    effect = effect.then(game.known.effect_of(move))
    stops.push((move.written(), position.then(effect)))
  }

  keeping = if @kept.is_empty() { "" } else { " and keep {summary.listed("sleeve", @kept)}" }
  promise: List<Text> = ["To fix sleeve {summary.label(@sleeve)}{keeping}:"]
  heading = promise
    + move_lines
    + ["It {summary.in_brief(effect)}.", "Watch where it takes the arms that matter:"]

  heading + picture.journey(stops, @kept + [@sleeve])
}

fn fewest_moves(game: Game, goal: [Sleeve]) -> List<Move> {
  claim fixes(game, result, goal)
  claim every rival: List<Move> {
    if fixes(game, rival, goal) { result.size <= rival.size }
  }

  choices = every_move(game.known)
  effects = choices.map(choice => choice.effect)
  start = game.position.effect
  found = search.shortest_route(start, effects, goal)

  // A lesson is always found, since the way back to a dressed octopus is one.
  prove found is not none by {
    way_back = retraced(game.position.wriggles)
    can_always_be_won(game)
    prove every wriggle in way_back { can_take(effects, wriggle) } by {
      wriggle_is_offered(game.known, effects, wriggle)
    }

    search.steps_make_a_route(effects, start, way_back)
  }

  route = found else never
  prove every rival: List<Move> {
    if fixes(game, rival, goal) { route.size <= rival.size }
  } by {
    steps_do_the_same(game.known, start, rival)
    trick.performed_as_one(start, game.known.spelled_out(rival))
    search.steps_make_a_route(effects, start, steps_of(game.known, rival))
  }

  var moves = List<Move>()
  for at, index in route {
    invariant start.then(combined_effect(game.known, moves))
      == search.followed(start, effects, route[..at])

    proof combined_in_two_parts(game.known, moves, [choices[index].move])
    proof arrangement.then_is_associative(start, combined_effect(game.known, moves), effects[index])
    moves.push(choices[index].move)
  }

  proof trick.performed_as_one(start, game.known.spelled_out(moves))
  moves
}

// Each different thing that one move can do, written in its simplest way.
fn every_move(known: Book) -> List<Choice> {
  claim every choice in result { choice.is_in(known) }
  claim every move: Move {
    if known.knows(move.name) { offers(result, effect_in(known, move)) }
  }

  var choices = List<Choice>(), seen = Set.of([dressed()])
  names = known.names()
  for at, name in names {
    invariant every effect in seen { offers(choices, effect) }
    invariant seen.has(dressed())
    invariant every move: Move {
      if names[..at].has(move.name) { seen.has(effect_in(known, move)) }
    }

    for choice in choices_for(known, name) {
      if not seen.has(choice.effect) { choices.push(choice) }
      seen.add(choice.effect)
    }
  }

  choices
}
