// All that the octopus knows by name: the wriggles that it was dealt, and the player's tricks.
import ./arrangement { Arrangement, dressed }
import ./notation { Move }
import ./trick { Trick, performed, repetitions, retraced }

pub data Wriggle { name: Text, effect: Arrangement }

pub data NamedTrick { moves: List<Move>, trick: Trick }

pub type BookError =
  | unknown(name: Text)
  | taken(name: Text)
  | is_wriggle(name: Text)
  | in_use(name: Text, user: Text)

pub type Book { pub readonly dealt: List<Wriggle>, pub readonly tricks: Map<Text, NamedTrick> }
  // No trick can do anything that the dealt wriggles can't.
  claim every _, named in @tricks { are_all_dealt(named.trick.wriggles, @dealt) }

// Each of the wriggles is a dealt one, forwards or backwards.
pub spec fn are_all_dealt(wriggles: [Arrangement], dealt: [Wriggle]) -> Bool {
  every wriggle in wriggles { is_dealt(wriggle, dealt) }
}

spec fn is_dealt(wriggle: Arrangement, dealt: [Wriggle]) -> Bool {
  any known in dealt {
    wriggle == known.effect or wriggle == known.effect.backwards()
  }
}

// The single wriggles that a sequence stands for, in order.
pub spec fn Book.spelled_out(self, moves: [Move]) -> [Arrangement] {
  last = moves.last() else return []
  once = @wriggles_named(last.name)
  @spelled_out(moves[..moves.size - 1])
    + repetitions(if last.is_backwards { retraced(once) } else { once }, last.times)
}

pub spec fn Book.wriggles_named(self, name: Str) -> [Arrangement] {
  if @dealt.first_where(wriggle => wriggle.name == name) is some(wriggle) {
    return [wriggle.effect]
  }

  if @tricks.get(name) is some(named) { named.trick.wriggles } else { [] }
}

pub fn Book.new(take dealt: List<Wriggle>) -> Book {
  claim result.dealt == old dealt

  Book { dealt, tricks: Map() }
}

pub fn Book.knows(self, name: Str) -> Bool {
  @dealt.any(wriggle => wriggle.name == name) or @tricks.has(name)
}

// The wriggles come first, and then the tricks from the oldest.
pub fn Book.names(self) -> List<Text> { @dealt.map(wriggle => wriggle.name) + @tricks.keys() }

fn Book.find(self, name: Str) -> Trick? {
  claim (result is not none) == @knows(name)
  claim if result is some(found) {
    found.wriggles == @wriggles_named(name) and are_all_dealt(found.wriggles, @dealt)
  }

  if @dealt.first_where(wriggle => wriggle.name == name) is some(wriggle) {
    return Trick.of_wriggle(wriggle.effect)
  }

  @tricks.get(name)?.trick
}

// Turns a sequence into one trick.
pub fn Book.combine(self, moves: [Move]) -> Trick {
  claim succeeds == every move in moves { @knows(move.name) }
  claim if succeeds { result.wriggles == @spelled_out(moves) }
  claim if succeeds { are_all_dealt(result.wriggles, @dealt) }

  var whole = Trick.nothing()
  for move in moves {
    found = @find(move.name) else fail BookError.unknown(move.name)
    once = if move.is_backwards { found.backwards() } else { found }
    proof retracing_stays_dealt(found.wriggles, @dealt)
    proof repeating_stays_dealt(once.wriggles, move.times, @dealt)
    whole = whole.then(once.repeated(move.times))
  }

  whole
}

// This is for a move that the program chose from the book, and not for one that was typed.
pub fn Book.effect_of(self, move: Move) -> Arrangement {
  claim @knows(move.name) and result == performed(dressed(), @spelled_out([move]))

  found = @combine([move]) catch _ { panic("the move is in the book") }
  found.effect
}

pub fn Book.define(edit self, name: Str, moves: [Move]) {
  claim succeeds
    == (not (old self).knows(name) and every move in moves { (old self).knows(move.name) })

  // The name stands for exactly these moves, and every other name means what it did.
  claim if succeeds {
    @knows(name) and @wriggles_named(name) == (old self).spelled_out(moves)
  }

  claim every other: Text {
    other == name or @wriggles_named(other) == (old self).wriggles_named(other)
  }

  claim @dealt == old @dealt
  claim if fails { identical(self, old self) }

  if @knows(name) { fail BookError.taken(name) }
  @tricks[name] = NamedTrick { moves, trick: @combine(moves) }
}

// A trick stays as long as another is written in terms of it, so that what's listed stays true.
pub fn Book.forget(edit self, name: Str) {
  claim every other: Text {
    other == name or @wriggles_named(other) == (old self).wriggles_named(other)
  }

  claim @dealt == old @dealt
  claim if fails { identical(self, old self) }

  if not @knows(name) { fail BookError.unknown(name) }
  if not @tricks.has(name) { fail BookError.is_wriggle(name) }
  for user, named in @tricks {
    if named.moves.any(move => move.name == name) { fail BookError.in_use(name, user) }
  }

  @tricks.retain((known, _) => known != name)
}

pub proof fn retracing_stays_dealt(wriggles: [Arrangement], dealt: [Wriggle]) {
  require are_all_dealt(wriggles, dealt)
  claim are_all_dealt(retraced(wriggles), dealt)

  if wriggles.size > 0 { retracing_stays_dealt(wriggles[..wriggles.size - 1], dealt) }
}

proof fn repeating_stays_dealt(wriggles: [Arrangement], times: Int, dealt: [Wriggle]) {
  require are_all_dealt(wriggles, dealt)
  claim are_all_dealt(repetitions(wriggles, times), dealt)

  if times > 0 { repeating_stays_dealt(wriggles, times - 1, dealt) }
}
