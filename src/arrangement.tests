test "a wriggle sends each arm to the next sleeve of its ring, and then turns its cuffs" {
  after = cycle([0, 3, 5], [3])
  expect after.arm_in == [5, 1, 2, 0, 4, 3, 6, 7]
  expect after.inside_out_sleeves() == [3]
}

test "a twist travels with its arm" {
  after = cycle([], [0]).then(cycle([0, 1, 2], []))
  expect after.sleeve_of[0] == 1
  expect after.inside_out_sleeves() == [1]
}

test "turning an inside-out cuff puts it right" {
  expect cycle([], [4]).then(cycle([], [4])) == dressed()
}

test "a sleeve is done only with its own arm, the right way out" {
  after = cycle([0, 1], [2])
  expect after.done_sleeves() == [3, 4, 5, 6, 7]
}

test "going backwards turns the cuffs first" {
  expect cycle([0, 3, 5], [3]).backwards() == cycle([5, 3, 0], [0])
}

test "an arrangement is made from the arm and the cuff of each sleeve" {
  made = Arrangement.of([2, 0, 1, 3, 4, 5, 6, 7], per_sleeve(sleeve => sleeve == 1))
  expect made == cycle([0, 1, 2], [1])
}

test "no arrangement has an arm in two sleeves" {
  (sleeve, other) = (each(all_sleeves), each(all_sleeves))
  var arms = all_sleeves
  arms[sleeve] = other
  expect (Arrangement.of(arms, [false; 8]) is none) == (sleeve != other)
}
