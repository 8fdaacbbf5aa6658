import ./arrangement { Sleeve, cycle }
import ./game { Game }

test "a way is found to every muddle that's dealt" (seed: Int) {
  game = Game.new(seed)
  expect way_to(game.known.dealt, game.position.effect)?.effect == game.position.effect
}

test "one wriggle reaches its own repeats, and no other position of its ring" {
  flop = cycle([0, 1, 2], [1])
  repeats = List.filled_by(6, times => Trick.of_wriggle(flop).repeated(times).effect)
  rings: List<List<Sleeve>> = [[], [0, 1], [0, 2], [1, 2], [0, 1, 2], [2, 1, 0]]
  position = cycle(each(rings), all_sleeves[..3].filter(_ => each(false, true)))
  found = way_to([Wriggle { name: "flop", effect: flop }], position)
  expect if repeats.has(position) { found?.effect == position } else { found is none }
}
