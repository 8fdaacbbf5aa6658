// A fixed hand of wriggles, for the tests of several modules.
import ./arrangement { Arrangement, cycle }
import ./book { Book, Wriggle }
import ./notation

pub fn sample_book() -> Book {
  Book.new([
    Wriggle { name: "flop", effect: cycle([0, 1, 2], [1]) },
    Wriggle { name: "jig", effect: cycle([2, 3, 4, 5], [3, 5]) },
    Wriggle { name: "sway", effect: cycle([4, 6, 7, 0], [6]) },
  ])
}

pub fn effect_of(known: Book, sequence: Str) -> Arrangement {
  known.combine(notation.parse(sequence)).effect
}
