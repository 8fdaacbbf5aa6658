import unicode
import ./samples { moves_in }

test "a move may have a count and a mark, in either order" {
  expect moves_in(" flop  jig'\tmy-tuck12 ") == [
    Move { name: "flop" },
    Move { name: "jig", is_backwards: true },
    Move { name: "my-tuck", times: 12 },
  ]
  expect moves_in(each("flop2'", "flop'2")) == [Move { name: "flop", times: 2, is_backwards: true }]
}

test "a malformed move is refused" {
  word = each("3", "'", "-a", "flop0", "flop''", "flop'2'", "flop2jig", "flop+2", "(flop)", "flöp")
  expect moves_in("jig {word}") fails BadMove { word }
}

test "a count has to fit in an Int" {
  expect moves_in("flop9223372036854775807")[0].times == Int.max_value()
  expect moves_in("flop9223372036854775808") fails BadMove { .. }
}

test "what's written reads back the same" (suffixes: List<(Times, Bool)>) {
  moves = suffixes.map(((times, is_backwards)) => Move { name: "flop", times, is_backwards })
  expect moves_in(written(moves)) == moves
}

test "any text is either read or refused" (line: Text) {
  moves = moves_in(line) catch _ { return }
  expect moves.size == unicode.words(line).size
}
