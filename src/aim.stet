// Aims a trick at a sleeve: some wriggles set it up, and are put back after it.
part aim_proofs

import ./arrangement { Sleeve, dressed, sleeve_count }
import ./book { Book }
import ./choice {
  Choice, are_choices_for, choices_for, combined_effect, combined_in_two_parts, effect_in,
  prefers_forwards,
}
import ./game { Game }
import ./lesson { Lesson }
import ./notation { Move, written }
import ./set_ups { SetUps, count_sum, counts, is_set_up }
import ./target { Target }
import ./trick

pub data Aim { sleeve: Sleeve, set_up: List<Move>, trick: Move }

// What the player asked for. With no name, any trick will do, but not a wriggle.
pub data Request { name: Text? = none, sleeve: Sleeve? = none }

// The set-up, the trick's move and the put back.
pub spec fn Aim.sequence(self) -> [Move] { @set_up + [@trick] + undoing(@set_up) }

// The moves from last to first, with the same counts and each direction flipped.
spec fn undoing(moves: [Move]) -> [Move] {
  last = moves.last() else return []
  [Move { ..last, is_backwards: not last.is_backwards }] + undoing(moves[..moves.size - 1])
}

// The set-up has only wriggles, and the sequence fixes the sleeve and keeps all that are done.
spec fn Aim.works(self, game: Game) -> Bool {
  opaque
  is_set_up(game.known, @set_up) and lesson.teaches(game, @sequence(), @sleeve)
}

pub spec fn Aim.answers(self, game: Game, asked: Request) -> Bool {
  @works(game)
    and (asked.sleeve is none or asked.sleeve == @sleeve)
    and if asked.name is some(name) {
      @trick.name == name
    } else {
      game.known.tricks.has(@trick.name)
    }
}

// It comes first or ties, by the moves in the set-up, the sleeve, the trick and then the counts.
spec fn Aim.is_as_good_as(self, rival: Aim, tricks: [Text]) -> Bool {
  if @set_up.size != rival.set_up.size { return @set_up.size < rival.set_up.size }
  if @sleeve != rival.sleeve { return @sleeve < rival.sleeve }
  if @trick.name != rival.trick.name { return comes_before(@trick.name, rival.trick.name, tricks) }
  @is_as_simple_as(rival)
}

spec fn comes_before(name: Text, other: Text, names: [Text]) -> Bool {
  every at in 0..names.size {
    if names[at] == other {
      any earlier in 0..at { names[earlier] == name }
    }
  }
}

spec fn Aim.is_as_simple_as(self, rival: Aim) -> Bool {
  @set_up.size < rival.set_up.size
    or @set_up.size == rival.set_up.size
      and counts(@set_up) + @trick.times <= counts(rival.set_up) + rival.trick.times
}

spec fn Aim.prefers_forwards(self, known: Book) -> Bool {
  prefers_forwards(known, @trick) and every move in @set_up { prefers_forwards(known, move) }
}

// No set-up that the player could type is better, whatever its length and counts.
pub spec fn Aim.is_best(self, game: Game, asked: Request) -> Bool {
  @answers(game, asked) and @prefers_forwards(game.known) and every rival: Aim {
    if rival.answers(game, asked) { @is_as_good_as(rival, game.known.tricks.keys()) }
  }
}

pub spec fn is_possible(game: Game, asked: Request) -> Bool {
  any aim: Aim { aim.answers(game, asked) }
}

pub fn Aim.moves(self) -> List<Move> {
  claim result == @sequence()

  @set_up + [@trick] + @put_back()
}

fn Aim.put_back(self) -> List<Move> {
  claim result == undoing(@set_up)

  @set_up.reversed().map(move => Move { ..move, is_backwards: not move.is_backwards })
}

pub fn Aim.explained(self, game: Game) -> List<Text> {
  trick_line = "  trick:    {@trick.written()}"
  parts: List<Text> = if @set_up.is_empty() {
    [trick_line]
  } else {
    ["  set up:   {written(@set_up)}", trick_line, "  put back: {written(@put_back())}"]
  }

  whole = Lesson { sleeve: @sleeve, kept: game.position.effect.done_sleeves(), moves: @moves() }
  whole.explained_with(parts, game)
}

// A trick that may be aimed, and all that one move of it can do.
data Candidate { name: Text, choices: List<Choice> }

spec fn Candidate.is_in(self, known: Book) -> Bool { are_choices_for(@choices, known, @name) }

spec fn names_of(tricks: [Candidate]) -> [Text] { tricks.map(trick => trick.name) }

spec fn Aim.is_for(self, game: Game, sleeve: Sleeve) -> Bool { @works(game) and @sleeve == sleeve }

// Returns none if no set-up works.
pub fn best(game: Game, asked: Request) -> Aim? {
  claim (result is not none) == is_possible(game, asked)
  claim if result is some(aim) { aim.is_best(game, asked) }

  names: List<Text> = if asked.name is some(name) { [name] } else { game.known.tricks.keys() }
  tricks = names.map(name => Candidate { name, choices: choices_for(game.known, name) })
  prove names_of(tricks) == names

  var found: Aim? = none
  for sleeve in 0..sleeve_count {
    invariant if found is some(aim) {
      aim.answers(game, asked) and aim.prefers_forwards(game.known) and aim.sleeve < sleeve
    }

    invariant every rival: Aim {
      if rival.answers(game, asked) and rival.sleeve < sleeve {
        found is some(aim) and aim.is_as_good_as(rival, game.known.tricks.keys())
      }
    }

    is_wanted = asked.sleeve is none or asked.sleeve == sleeve
    if game.position.effect.is_done(sleeve) or not is_wanted { continue }
    found = shorter(found, for_sleeve(game, tricks, sleeve))
  }

  found
}

fn for_sleeve(game: Game, tricks: [Candidate], sleeve: Sleeve) -> Aim? {
  proved require not game.position.effect.is_done(sleeve)
  proved require every trick in tricks { trick.is_in(game.known) }

  spec names = names_of(tricks)
  claim if result is some(aim) {
    aim.is_for(game, sleeve) and names.has(aim.trick.name) and aim.prefers_forwards(game.known)
  }

  claim every rival: Aim {
    if rival.is_for(game, sleeve) and names.has(rival.trick.name) {
      result is some(aim) and aim.is_as_good_as(rival, names)
    }
  }

  reachable = set_ups.simplest(game.known, Target.of(game.position.effect, sleeve))
  var found: Aim? = none
  for at, trick in tricks {
    invariant if found is some(aim) {
      aim.is_for(game, sleeve)
        and names[..at].has(aim.trick.name)
        and aim.prefers_forwards(game.known)
    }

    invariant every rival: Aim {
      if rival.is_for(game, sleeve) and names[..at].has(rival.trick.name) {
        found is some(aim) and aim.is_as_good_as(rival, names)
      }
    }

    found = shorter(found, for_trick(game, trick, sleeve, reachable))
  }

  found
}

// The earlier one wins a tie, so lower sleeves and older tricks have to be tried first.
fn shorter(take earlier: Aim?, take later: Aim?) -> Aim? {
  first = earlier else return later
  if later is some(second) and second.set_up.size < first.set_up.size { later } else { earlier }
}

// Tries each move of the trick on each target. Only the claims need the game.
fn for_trick(game: Game, trick: Candidate, sleeve: Sleeve, reachable: SetUps) -> Aim? {
  proved require not game.position.effect.is_done(sleeve) and trick.is_in(game.known)
  proved require set_ups.are_simplest(
    reachable,
    game.known,
    Target.of(game.position.effect, sleeve),
  )
  claim if result is some(aim) {
    aim.is_for(game, sleeve) and aim.trick.name == trick.name and aim.prefers_forwards(game.known)
  }

  claim every rival: Aim {
    if rival.is_for(game, sleeve) and rival.trick.name == trick.name {
      result is some(aim) and aim.is_as_simple_as(rival)
    }
  } by {
    rival_is_matched(rival, result, game, trick, reachable)
  }

  var simplest: Aim? = none
  for target, set_up in reachable {
    invariant every tried, moves in reachable {
      _rest.has(tried) or matches_hits(simplest, tried, moves, trick.choices)
    }

    if simplest is some(found) and found.set_up.size < set_up.size { continue }
    spec earlier = simplest
    for at, choice in trick.choices {
      invariant if simplest is some(aim) {
        aim.is_for(game, sleeve)
          and aim.trick.name == trick.name
          and aim.prefers_forwards(game.known)
      }

      invariant if earlier is some(rival) { simplest is some(aim) and aim.is_as_simple_as(rival) }
      invariant matches_hits(simplest, target, set_up, trick.choices[..at])

      if not target.is_hit_by(choice.effect) { continue }
      hit = Aim { sleeve, set_up, trick: choice.move }
      if simplest is some(found) and found.cost() <= hit.cost() { continue }
      proof works_if_it_hits(hit, game)
      simplest = hit
    }
  }

  simplest
}

fn Aim.cost(self) -> (Int, Int) { (@set_up.size, count_sum(@set_up) + @trick.times) }
