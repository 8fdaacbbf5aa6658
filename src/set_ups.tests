import ./arrangement { cycle }
import ./samples { effect_of, moves_in, sample_book }

// Three sleeves are done, and arm 0 is out of its own, which gives the most targets.
const start = Target.of(cycle([0, 1, 2, 3, 4], []), 0)

test "every target is reached, by a set-up that leads there" {
  known = sample_book()
  found = simplest(known, start)
  expect found.size == 2240 and found[start] == []
  for target, moves in found { expect start.after(known.combine(moves).effect) == target }
}

test "no set-up of two moves is simpler than the one that's found" {
  known = sample_book()
  found = simplest(known, start)
  var words = List<Text>()
  for name in known.names() {
    for times in 1..=8 { words += ["{name}{times}", "{name}{times}'"] }
  }

  for rival in words.flat_map(first => words.map(second => "{first} {second}")) {
    best = found[start.after(effect_of(known, rival))]
    expect (best.size, count_sum(best)) <= (2, count_sum(moves_in(rival)))
  }
}

test "a set-up never uses a trick" {
  var known = sample_book()
  known.define("tuck", moves_in("flop jig sway"))
  expect simplest(known, start) == simplest(sample_book(), start)
}
