// A game in progress: what the octopus knows, where its arms are, and how they got there.
import random { Rng }
import ./arrangement { dressed, sleeve_count }
import ./book { Book, are_all_dealt }
import ./deal
import ./notation { Move }
import ./trick { Trick, performed, retraced }

// One line of moves, and the position that it was played from.
pub data Turn { moves: List<Move>, before: Trick }

pub type Game {
  pub readonly known: Book,
  pub readonly position: Trick,  // This is all that has happened to a dressed octopus.
  pub readonly turns: List<Turn>,
  rng: Rng,
}
  claim are_all_dealt(@position.wriggles, @known.dealt)
  claim every turn in @turns { are_all_dealt(turn.before.wriggles, @known.dealt) }

// Whatever the player has done, the dealt wriggles can still dress the octopus.
pub proof fn can_always_be_won(game: Game) {
  claim are_all_dealt(retraced(game.position.wriggles), game.known.dealt)
  claim performed(game.position.effect, retraced(game.position.wriggles)) == dressed()

  book.retracing_stays_dealt(game.position.wriggles, game.known.dealt)
  trick.retracing_undoes(dressed(), game.position.wriggles)
}

pub fn Game.new(seed: Int) -> Game {
  claim every sleeve in 0..sleeve_count { result.position.effect.arm_in[sleeve] != sleeve }
  claim result.position.effect.is_inside_out.count(is_turned => is_turned) >= 2

  var rng = random.new(seed)
  known = Book.new(deal.wriggles(edit rng))
  position = deal.muddle(known, edit rng)
  Game { known, position, turns: [], rng }
}

// The wriggles stay the same, so the player's tricks still work.
pub fn Game.muddle_again(edit self) {
  claim every sleeve in 0..sleeve_count { @position.effect.arm_in[sleeve] != sleeve }
  claim @position.effect.is_inside_out.count(is_turned => is_turned) >= 2
  claim identical(@known, old @known)

  @position = deal.muddle(@known, edit @rng)
  @turns.clear()
}

pub fn Game.play(edit self, moves: [Move]) {
  claim succeeds == (old @known).knows_all(moves)
  claim if succeeds {
    @position.effect == performed(old @position.effect, (old @known).spelled_out(moves))
  }

  claim if fails { identical(self, old self) }

  played = @known.combine(moves)
  proof trick.works_from_anywhere(@position.effect, played)
  @turns.push(Turn { moves, before: @position })
  @position = @position.then(played)
}

// Takes back the last turn, and returns its moves.
pub fn Game.undo(edit self) -> List<Move>? {
  turn = try @turns.pop()
  @position = turn.before
  turn.moves
}

pub fn Game.restart(edit self) {
  if @turns.first() is some(first) { @position = first.before }
  @turns.clear()
}

pub fn Game.define(edit self, name: Str, moves: [Move]) {
  claim succeeds == (old @known).can_define(name, moves)
  claim if succeeds { @known.has_learned(old @known, name, moves) }
  claim if fails { identical(self, old self) }
  claim @differs_only_in_book(old self)

  @known.define(name, moves)
}

pub fn Game.forget(edit self, name: Str) {
  claim succeeds == (old @known).can_forget(name)
  claim if succeeds { @known.has_forgotten(old @known, name) }
  claim if fails { identical(self, old self) }
  claim @differs_only_in_book(old self)

  @known.forget(name)
}

pub spec fn Game.differs_only_in_book(self, earlier: Game) -> Bool {
  identical(@position, earlier.position)
    and identical(@turns, earlier.turns)
    and identical(@rng, earlier.rng)
}

pub fn Game.is_won(self) -> Bool { @position.effect == dressed() }

// A named trick is one move, and so is a repeated wriggle.
pub fn Game.move_count(self) -> Int { @turns.sum(turn => turn.moves.size) }
