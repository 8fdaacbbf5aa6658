import ./arrangement { cycle }

test "an effect in brief" {
  expect in_brief(dressed()) == "changes nothing"
  expect in_brief(cycle([], [0, 2, 7])) == "moves no arms, and turns cuffs 1, 3 and 8"
  expect in_brief(cycle([5, 3, 0], [])) == "moves arms 1>6>4>1, and turns no cuffs"
  expect in_brief(cycle([1, 2], []).then(cycle([0, 3, 5], [3])))
    == "moves arms 1>4>6>1 and 2>3>2, then turns cuff 4"
}

test "a full summary points out the neatest repetition" {
  effect = cycle([1, 2], []).then(cycle([0, 3, 5], [3]))
  expect in_full(effect, cycle([1, 2], [])) == [
    "It moves arms 1>4>6>1 and 2>3>2, then turns cuff 4.",
    "It leaves sleeves 5, 7 and 8 alone.",
    "Done 2 times, it moves arms 1>6>4>1, then turns cuffs 4 and 6.",
    "Done 6 times, it changes nothing.",
    "From here it would fix sleeves 2 and 3, but spoil sleeves 1, 4 and 6.",
  ]
}

test "a full summary leaves out what there's nothing to say about" {
  expect in_full(dressed(), dressed()) == ["It changes nothing."]
  effect = cycle(all_sleeves, [])
  expect in_full(effect, effect) == [
    "It moves arms 1>2>3>4>5>6>7>8>1, and turns no cuffs.",
    "Done 8 times, it changes nothing.",
    "From here it would neither fix nor spoil a sleeve.",
  ]
}

test "a sleeve that's turned inside out is spoiled" {
  expect outcome(dressed(), cycle([], [4])) == "spoil sleeve 5"
  expect outcome(cycle([], [4]), dressed()) == "fix sleeve 5"
}

test "the rings are all that an effect does to the arms" (swaps: List<(Sleeve, Sleeve)>) {
  var effect = dressed(), rebuilt = dressed()
  for (one, other) in swaps { effect = effect.then(cycle([one, other], [])) }
  for ring in rings(effect) { rebuilt = rebuilt.then(cycle(ring, [])) }
  expect rebuilt == effect
}
