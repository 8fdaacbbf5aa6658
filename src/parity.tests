import ./arrangement { cycle }
import ./game { Game }
import ./reach
import ./search

test "each pair of arms that's out of order is one crossing" {
  expect crossing_count(all_sleeves) == 0
  expect crossing_count([2, 0, 1, 3, 4, 5, 7, 6]) == 3
  expect crossing_count([7, 6, 5, 4, 3, 2, 1, 0]) == 28
}

// Seed 7 reaches everything. Seed 12 can't just swap two arms, and seed 1 has to turn a cuff too.
test "each kind of hand rules out just what the search can't reach" {
  (seed, expected) =
    each((7, [false, false, false]), (12, [true, false, true]), (1, [true, true, false]))
  dealt = Game.new(seed).known.dealt
  for at, position in [cycle([0, 1], []), cycle([], [0]), cycle([0, 1], [0])] {
    route = search.shortest_route(position, dealt.map(wriggle => wriggle.effect), all_sleeves)
    expect rules_out(dealt, position) == expected[at] and (route is none) == expected[at]
  }
}

test "whatever isn't ruled out is in reach, so no search comes up empty" (seed: Int) {
  game = Game.new(seed)
  position = game.position.effect.then(each(cycle([0, 1], []), cycle([], [0]), cycle([0, 1], [0])))
  dealt = game.known.dealt
  expect rules_out(dealt, position) or reach.way_to(dealt, position) is not none
}

test "swapping any two arms brings a position into reach, so advice is quick" (seed: Int) {
  game = Game.new(seed)
  for change in [cycle([0, 1], []), cycle([], [0]), cycle([0, 1], [0])] {
    position = game.position.effect.then(change)
    if not rules_out(game.known.dealt, position) { continue }
    for high in all_sleeves {
      for low in all_sleeves[..high] {
        expect not rules_out(game.known.dealt, position.then(cycle([low, high], [])))
      }
    }
  }
}
