fn set_of(patterns: [Twists]) -> TwistSet {
  var set = TwistSet.empty()
  for pattern in patterns { set = set.union(TwistSet.of(pattern)) }
  set
}

fn every_pattern() -> List<Twists> {
  List.filled_by(256, number => per_sleeve(arm => (number >> arm) & 1 == 1))
}

test "turning a set turns each of its patterns" (patterns: List<Twists>, turns: Twists) {
  after = set_of(patterns).turned(turns)
  expected = patterns.map(pattern => turned(pattern, turns))
  expect every_pattern().all(pattern => after.has(pattern) == expected.has(pattern))
}

test "two sets share only what's in both" (patterns: List<Twists>) {
  for pattern in every_pattern() {
    shared = set_of(patterns).shared_with(TwistSet.of(pattern))
    if patterns.has(pattern) { expect shared == pattern } else { expect shared is none }
  }
}
