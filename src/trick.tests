import ./arrangement { cycle }

const flop = Trick.of_wriggle(cycle([0, 1, 2], [1]))
const jig = Trick.of_wriggle(cycle([2, 3, 4, 5], [3, 5]))

test "the order of the wriggles matters" {
  expect flop.then(jig).effect.arm_in == [2, 0, 5, 1, 3, 4, 6, 7]
  expect jig.then(flop).effect.arm_in == [5, 0, 1, 2, 3, 4, 6, 7]
}

test "a trick and then the same trick backwards changes nothing" {
  both = flop.then(jig)
  expect both.then(both.backwards()).effect == dressed()
}

test "a repeated trick is the trick done again and again" {
  both = flop.then(jig)
  var position = dressed()
  for times in 0..40 {
    expect both.repeated(times).effect == position
    position = position.then(flop.effect).then(jig.effect)
  }
}

test "the largest count is quick" {
  // Six flops change nothing, and the largest Int is one more than a multiple of six.
  expect flop.repeated(Int.max_value()).effect == flop.effect
}
