// A fixed hand of wriggles and a pair of tricks, for the tests of several modules.
import ./arrangement { Arrangement, cycle }
import ./book { Book, Wriggle }
import ./game { Game }
import ./notation

pub fn sample_book() -> Book {
  Book.new([
    Wriggle { name: "flop", effect: cycle([0, 1, 2], [1]) },
    Wriggle { name: "jig", effect: cycle([2, 3, 4, 5], [3, 5]) },
    Wriggle { name: "sway", effect: cycle([4, 6, 7, 0], [6]) },
  ])
}

pub fn effect_of(known: Book, sequence: Str) -> Arrangement {
  known.combine(notation.parse(sequence)).effect
}

// Names two tricks, one made of the other, from whichever wriggles were dealt.
pub fn name_tuck_and_fold(edit game: Game) {
  [a, b, c, ..] = game.known.names() else panic("three wriggles are dealt")
  game.define("tuck", notation.parse("{a} {b} {a}' {b}'"))
  game.define("fold", notation.parse("{c}2 tuck'"))
}
