test "a wriggle sends each arm to the next sleeve of its ring, and then turns its cuffs" {
  after = cycle([0, 3, 5], [3])
  expect after.arm_in == [5, 1, 2, 0, 4, 3, 6, 7]
  expect after.inside_out_sleeves() == [3]
}

test "a twist travels with its arm" {
  after = cycle([], [0]).then(cycle([0, 1, 2], []))
  expect after.sleeve_of[0] == 1
  expect after.inside_out_sleeves() == [1]
}

test "turning an inside-out cuff puts it right" {
  expect cycle([], [4]).then(cycle([], [4])) == dressed()
}

test "a sleeve is done only with its own arm, the right way out" {
  after = cycle([0, 1], [2])
  expect after.done_sleeves() == [3, 4, 5, 6, 7]
}

test "going backwards turns the cuffs first" {
  expect cycle([0, 3, 5], [3]).backwards() == cycle([5, 3, 0], [0])
}
