// All that the octopus knows by name: the wriggles that it was dealt, and the player's tricks.
import ./arrangement { Arrangement, dressed }
import ./notation { Move }
import ./trick { Trick, performed, repetitions, retraced }

pub data Wriggle { name: Text, effect: Arrangement }

pub data NamedTrick { moves: List<Move>, trick: Trick }

pub type BookError =
  | unknown(name: Text)
  | taken(name: Text)
  | is_wriggle(name: Text)
  | in_use(name: Text, user: Text)

pub type Book { pub readonly dealt: List<Wriggle>, pub readonly tricks: Map<Text, NamedTrick> }
  // No trick can do anything that the dealt wriggles can't.
  claim every _, named in @tricks { are_all_dealt(named.trick.wriggles, @dealt) }

  // No name stands for two things, so each wriggle and each trick can be asked for.
  claim have_different_names(@dealt)
  claim every wriggle in @dealt { not @tricks.has(wriggle.name) }

  // Whatever has been named or forgotten since, a trick does what the moves listed for it do now.
  claim every _, named in @tricks { named.is_as_listed(@dealt, @tricks) }

pub spec fn have_different_names(dealt: [Wriggle]) -> Bool {
  every later in 0..dealt.size {
    every earlier in 0..later { dealt[earlier].name != dealt[later].name }
  }
}

spec fn NamedTrick.is_as_listed(self, dealt: [Wriggle], tricks: Map<Text, NamedTrick>) -> Bool {
  @trick.wriggles == spelling(@moves, dealt, tricks) and every move in @moves {
    tricks.has(move.name) or any wriggle in dealt { wriggle.name == move.name }
  }
}

// Each of the wriggles is a dealt one, forwards or backwards.
pub spec fn are_all_dealt(wriggles: [Arrangement], dealt: [Wriggle]) -> Bool {
  every wriggle in wriggles { is_dealt(wriggle, dealt) }
}

spec fn is_dealt(wriggle: Arrangement, dealt: [Wriggle]) -> Bool {
  any known in dealt {
    wriggle == known.effect or wriggle == known.effect.backwards()
  }
}

// The single wriggles that a sequence stands for, in order.
pub spec fn Book.spelled_out(self, moves: [Move]) -> [Arrangement] {
  spelling(moves, @dealt, @tricks)
}

pub spec fn Book.wriggles_named(self, name: Str) -> [Arrangement] { meaning(name, @dealt, @tricks) }

// These two take a book's fields, so that the claims on Book can use them.
spec fn spelling(moves: [Move], dealt: [Wriggle], tricks: Map<Text, NamedTrick>) -> [Arrangement] {
  last = moves.last() else return []
  once = meaning(last.name, dealt, tricks)
  spelling(moves[..moves.size - 1], dealt, tricks)
    + repetitions(if last.is_backwards { retraced(once) } else { once }, last.times)
}

spec fn meaning(name: Str, dealt: [Wriggle], tricks: Map<Text, NamedTrick>) -> [Arrangement] {
  if dealt.first_where(wriggle => wriggle.name == name) is some(wriggle) { return [wriggle.effect] }
  if tricks.get(name) is some(named) { named.trick.wriggles } else { [] }
}

pub spec fn Book.knows_all(self, moves: [Move]) -> Bool {
  every move in moves { @knows(move.name) }
}

pub spec fn Book.can_define(self, name: Str, moves: [Move]) -> Bool {
  not @knows(name) and @knows_all(moves)
}

// The name is a trick's, and no trick is written in terms of it.
pub spec fn Book.can_forget(self, name: Str) -> Bool {
  @tricks.has(name) and every _, named in @tricks {
    every move in named.moves { move.name != name }
  }
}

// The name stands for exactly these moves, as the earlier book understood them.
pub spec fn Book.has_learned(self, earlier: Book, name: Str, moves: [Move]) -> Bool {
  @tricks.get(name) is some(named)
    and named.moves == moves
    and @wriggles_named(name) == earlier.spelled_out(moves)
    and @agrees_except_on(earlier, name)
}

pub spec fn Book.has_forgotten(self, earlier: Book, name: Str) -> Bool {
  not @knows(name) and @agrees_except_on(earlier, name)
}

// Every other name is known to both books or to neither, and means the same in both.
pub spec fn Book.agrees_except_on(self, earlier: Book, name: Str) -> Bool {
  @dealt == earlier.dealt and every other: Text {
    if other != name {
      @knows(other) == earlier.knows(other)
        and @wriggles_named(other) == earlier.wriggles_named(other)
        and identical(@tricks.get(other), earlier.tricks.get(other))
    }
  }
}

pub fn Book.new(take dealt: List<Wriggle>) -> Book {
  proved require have_different_names(dealt)
  claim result.dealt == old dealt and result.tricks.is_empty()

  Book { dealt, tricks: Map() }
}

pub fn Book.knows(self, name: Str) -> Bool {
  @dealt.any(wriggle => wriggle.name == name) or @tricks.has(name)
}

// The wriggles come first, and then the tricks from the oldest.
pub fn Book.names(self) -> List<Text> { @dealt.map(wriggle => wriggle.name) + @tricks.keys() }

fn Book.find(self, name: Str) -> Trick? {
  claim (result is not none) == @knows(name)
  claim if result is some(found) {
    found.wriggles == @wriggles_named(name) and are_all_dealt(found.wriggles, @dealt)
  }

  if @dealt.first_where(wriggle => wriggle.name == name) is some(wriggle) {
    return Trick.of_wriggle(wriggle.effect)
  }

  @tricks.get(name)?.trick
}

// Turns a sequence into one trick.
pub fn Book.combine(self, moves: [Move]) -> Trick {
  claim succeeds == @knows_all(moves)
  claim if succeeds { result.wriggles == @spelled_out(moves) }
  claim if succeeds { are_all_dealt(result.wriggles, @dealt) }

  var whole = Trick.nothing()
  for move in moves {
    found = @find(move.name) else fail BookError.unknown(move.name)
    once = if move.is_backwards { found.backwards() } else { found }
    proof retracing_stays_dealt(found.wriggles, @dealt)
    proof repeating_stays_dealt(once.wriggles, move.times, @dealt)
    whole = whole.then(once.repeated(move.times))
  }

  whole
}

// This is for a move that the program chose from the book, and not for one that was typed.
pub fn Book.effect_of(self, move: Move) -> Arrangement {
  claim @knows(move.name) and result == performed(dressed(), @spelled_out([move]))

  found = @combine([move]) catch _ { panic("the move is in the book") }
  found.effect
}

pub fn Book.define(edit self, name: Str, moves: [Move]) {
  claim succeeds == (old self).can_define(name, moves)
  claim if succeeds { @has_learned(old self, name, moves) }
  claim if fails { identical(self, old self) }

  if @knows(name) { fail BookError.taken(name) }
  @tricks[name] = NamedTrick { moves, trick: @combine(moves) }
  prove every _, named in @tricks { named.is_as_listed(@dealt, @tricks) } by {
    unused_name_is_ignored(named.moves, name, @dealt, old @tricks, @tricks)
  }
}

// A trick stays as long as another is written in terms of it, so that what's listed stays true.
pub fn Book.forget(edit self, name: Str) {
  claim succeeds == (old self).can_forget(name)
  claim if succeeds { @has_forgotten(old self, name) }
  claim if fails { identical(self, old self) }

  if not @knows(name) { fail BookError.unknown(name) }
  if not @tricks.has(name) { fail BookError.is_wriggle(name) }
  for user, named in @tricks {
    if named.moves.any(move => move.name == name) { fail BookError.in_use(name, user) }
  }

  @tricks.retain((known, _) => known != name)
  prove every _, named in @tricks { named.is_as_listed(@dealt, @tricks) } by {
    unused_name_is_ignored(named.moves, name, @dealt, old @tricks, @tricks)
  }
}

// Each dealt wriggle can be typed, forwards or backwards, as one move.
pub proof fn has_move_for(known: Book, wriggle: Arrangement) {
  require is_dealt(wriggle, known.dealt)
  claim any move: Move {
    known.knows(move.name) and known.spelled_out([move]) == [wriggle]
  }

  if known.dealt.first_where(one => wriggle == one.effect or wriggle == one.effect.backwards())
      is some(dealt) {
    move = Move { name: dealt.name, is_backwards: wriggle != dealt.effect }
    prove known.wriggles_named(move.name) == [dealt.effect]
    prove retraced([dealt.effect]) == [dealt.effect.backwards()]
    prove repetitions([wriggle], 1) == [wriggle]
    prove known.knows(move.name) and known.spelled_out([move]) == [wriggle]
  }
}

proof fn unused_name_is_ignored(
  moves: [Move],
  name: Str,
  dealt: [Wriggle],
  before: Map<Text, NamedTrick>,
  after: Map<Text, NamedTrick>,
) {
  require every move in moves { move.name != name }
  require every other: Text {
    other == name or identical(after.get(other), before.get(other))
  }

  claim spelling(moves, dealt, after) == spelling(moves, dealt, before)

  if moves.size > 0 {
    unused_name_is_ignored(moves[..moves.size - 1], name, dealt, before, after)
  }
}

pub proof fn retracing_stays_dealt(wriggles: [Arrangement], dealt: [Wriggle]) {
  require are_all_dealt(wriggles, dealt)
  claim are_all_dealt(retraced(wriggles), dealt)

  if wriggles.size > 0 { retracing_stays_dealt(wriggles[..wriggles.size - 1], dealt) }
}

proof fn repeating_stays_dealt(wriggles: [Arrangement], times: Int, dealt: [Wriggle]) {
  require are_all_dealt(wriggles, dealt)
  claim are_all_dealt(repetitions(wriggles, times), dealt)

  if times > 0 { repeating_stays_dealt(wriggles, times - 1, dealt) }
}
