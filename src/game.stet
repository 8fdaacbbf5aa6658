// A game in progress: what the octopus knows, where its arms are, and how they got there.
import random { Rng }
import ./arrangement { Arrangement, dressed, sleeve_count }
import ./book { Book, are_all_dealt }
import ./deal
import ./muddles { is_all_wrong, is_first_swap }
import ./notation { Move }
import ./trick { Trick, performed, retraced }

// One line of moves, and the position that it was played from.
pub data Turn { moves: List<Move>, before: Trick }

pub type Game {
  pub readonly known: Book,
  pub readonly position: Trick,  // This is all that has happened to a dressed octopus.
  pub readonly turns: List<Turn>,
  rng: Rng,
}
  claim are_all_dealt(@position.wriggles, @known.dealt)
  claim every turn in @turns { are_all_dealt(turn.before.wriggles, @known.dealt) }
  claim is_all_wrong(start_of(@turns, @position).effect)

  // The wriggles never change, and only asking for another muddle changes where a restart leads.
  claim every method { @known.dealt == old @known.dealt }
  claim every method except [muddle_again, muddle_as] { identical(@start(), (old self).start()) }

// The muddle that the player was given, or typed.
pub spec fn Game.start(self) -> Trick { start_of(@turns, @position) }

spec fn start_of(turns: [Turn], position: Trick) -> Trick {
  if turns.first() is some(first) { first.before } else { position }
}

// The wriggles that the moves stand for were done one at a time, as one more turn.
pub spec fn Game.has_played(self, earlier: Game, moves: [Move]) -> Bool {
  @position.effect == performed(earlier.position.effect, earlier.known.spelled_out(moves))
    and identical(@known, earlier.known)
    and @turns.size == earlier.turns.size + 1
    and identical(@turns[..earlier.turns.size], earlier.turns[..])
    and @turns[earlier.turns.size].moves == moves
    and identical(@turns[earlier.turns.size].before, earlier.position)
}

pub spec fn Game.has_undone(self, earlier: Game) -> Bool {
  earlier.turns.last() is some(last)
    and identical(@position, last.before)
    and identical(@turns[..], earlier.turns[..earlier.turns.size - 1])
    and identical(@known, earlier.known)
}

pub spec fn Game.has_restarted(self, earlier: Game) -> Bool {
  identical(@position, earlier.start()) and @turns.is_empty() and identical(@known, earlier.known)
}

pub spec fn Game.has_new_muddle(self, earlier: Game) -> Bool {
  is_all_wrong(@position.effect) and @turns.is_empty() and identical(@known, earlier.known)
}

pub spec fn Game.has_typed_muddle(self, earlier: Game, typed: Arrangement) -> Bool {
  @has_new_muddle(earlier) and @position.effect == typed and identical(@rng, earlier.rng)
}

pub spec fn Game.differs_only_in_book(self, earlier: Game) -> Bool {
  identical(@position, earlier.position)
    and identical(@turns, earlier.turns)
    and identical(@rng, earlier.rng)
}

// Undo goes back to where a turn was played from, whatever was named or forgotten in between. The
// earlier turns are as they were, so the same goes for the next undo.
pub proof fn undo_takes_back_a_turn(
  before: Game,
  moves: [Move],
  played: Game,
  later: Game,
  undone: Game,
) {
  require played.has_played(before, moves)
  require later.differs_only_in_book(played)
  require undone.has_undone(later)
  claim identical(undone.position, before.position) and identical(undone.turns, before.turns)
}

// After a typed muddle, the next one that's dealt is the one that would have been. That leaves the
// same wriggles and the same generator, so the same goes for the one after.
pub fn typing_keeps_the_next_muddle(game: Game, typed: Arrangement) -> ProofOnly<Bool> {
  claim result

  var typed_in = copy game, untouched = copy game
  typed_in.muddle_as(typed) catch _ {}
  typed_in.muddle_again()
  untouched.muddle_again()
  proof_only(identical(typed_in, untouched))
}

// Whatever the player has done, the dealt wriggles can still dress the octopus.
pub proof fn can_always_be_won(game: Game) {
  claim are_all_dealt(retraced(game.position.wriggles), game.known.dealt)
  claim performed(game.position.effect, retraced(game.position.wriggles)) == dressed()

  book.retracing_stays_dealt(game.position.wriggles, game.known.dealt)
  trick.retracing_undoes(dressed(), game.position.wriggles)
}

pub fn Game.new(seed: Int) -> Game {
  claim is_all_wrong(result.position.effect) and result.turns.is_empty()
  claim 3 <= result.known.dealt.size <= 4

  var rng = random.new(seed)
  known = Book.new(deal.wriggles(edit rng))
  position = deal.muddle(known, edit rng)
  Game { known, position, turns: [], rng }
}

// The wriggles stay the same, so the player's tricks still work.
pub fn Game.muddle_again(edit self) {
  claim @has_new_muddle(old self)

  @position = deal.muddle(@known, edit @rng)
  @turns.clear()
}

pub fn Game.muddle_as(edit self, typed: Arrangement) {
  claim succeeds == muddles.is_allowed(old @known.dealt, typed)
  claim if succeeds { @has_typed_muddle(old self, typed) }
  claim if fails { identical(self, old self) }
  claim if fails :out_of_reach(one, other) { is_first_swap(@known.dealt, typed, one, other) }
  claim if fails :not_all_wrong { not is_all_wrong(typed) }

  @position = muddles.way_to(@known.dealt, typed)
  @turns.clear()
}

pub fn Game.play(edit self, moves: [Move]) {
  claim succeeds == (old @known).knows_all(moves)
  claim if succeeds { @has_played(old self, moves) }
  claim if fails { identical(self, old self) }

  played = @known.combine(moves)
  proof trick.works_from_anywhere(@position.effect, played)
  @turns.push(Turn { moves, before: @position })
  @position = @position.then(played)
}

// Takes back the last turn, and returns its moves.
pub fn Game.undo(edit self) -> List<Move>? {
  claim result == (old @turns).last()?.moves
  claim if result is none { identical(self, old self) } else { @has_undone(old self) }

  turn = try @turns.pop()
  @position = turn.before
  turn.moves
}

pub fn Game.restart(edit self) {
  claim @has_restarted(old self)

  if @turns.first() is some(first) { @position = first.before }
  @turns.clear()
}

pub fn Game.define(edit self, name: Str, moves: [Move]) {
  claim succeeds == (old @known).can_define(name, moves)
  claim if succeeds { @known.has_learned(old @known, name, moves) }
  claim if fails { identical(self, old self) }
  claim @differs_only_in_book(old self)

  @known.define(name, moves)
}

pub fn Game.forget(edit self, name: Str) {
  claim succeeds == (old @known).can_forget(name)
  claim if succeeds { @known.has_forgotten(old @known, name) }
  claim if fails { identical(self, old self) }
  claim @differs_only_in_book(old self)

  @known.forget(name)
}

pub fn Game.is_won(self) -> Bool {
  claim result == every sleeve in 0..sleeve_count { @position.effect.is_done(sleeve) }

  @position.effect == dressed()
}

// A named trick is one move, and so is a repeated wriggle.
pub fn Game.move_count(self) -> Int { @turns.sum(turn => turn.moves.size) }
