// A fixed hand of wriggles, and short ways to write moves, for the tests of several modules.
import unicode
import ./arrangement { Arrangement, cycle }
import ./book { Book, Wriggle }
import ./game { Game }
import ./notation { Move }

pub fn sample_book() -> Book {
  Book.new([
    Wriggle { name: "flop", effect: cycle([0, 1, 2], [1]) },
    Wriggle { name: "jig", effect: cycle([2, 3, 4, 5], [3, 5]) },
    Wriggle { name: "sway", effect: cycle([4, 6, 7, 0], [6]) },
  ])
}

pub fn moves_in(sequence: Str) -> List<Move> { notation.parse(unicode.words(sequence)) }

pub fn effect_of(known: Book, sequence: Str) -> Arrangement {
  known.combine(moves_in(sequence)).effect
}

// Names two tricks, one made of the other, from whichever wriggles were dealt.
pub fn name_tuck_and_fold(edit game: Game) {
  [a, b, c, ..] = game.known.names() else panic("three wriggles are dealt")
  game.define("tuck", moves_in("{a} {b} {a}' {b}'"))
  game.define("fold", moves_in("{c}2 tuck'"))
}
