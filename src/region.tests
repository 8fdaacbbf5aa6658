import ./arrangement { all_sleeves, cycle }

const nowhere = Region { twists_in: Map() }

fn place(position: Arrangement) -> Place { Place.of(position, all_sleeves) }

fn region_of(positions: [Arrangement]) -> Region {
  var region = copy nowhere
  for position in positions {
    _ = region.add_moved(Region.of(place(dressed())), position, nowhere)
  }

  region
}

test "a place ignores the arms that don't matter" {
  position = cycle([0, 1, 2], [1, 5])
  expect Place.of(position, [3, 7]) == Place.of(dressed(), [3, 7])
  goal: List<Sleeve> = [3, each(0, 5)]
  expect Place.of(position, goal) != Place.of(dressed(), goal)
}

test "places that differ only in their twists are kept and moved together" {
  positions = [dressed(), cycle([], [2]), cycle([], [6, 7]), cycle([0, 1], [])]
  effect = cycle([1, 2, 7], [7])
  var moved = copy nowhere
  expect moved.add_moved(region_of(positions), effect, nowhere) is none
  expect positions.all(position => moved.has(place(position.then(effect))))
  expect not moved.has(place(cycle([], [3]).then(effect)))
  expect moved.seating_count() == 2
}

test "a move meets the target only where the twists agree too" {
  source = region_of([dressed(), cycle([], [2])])
  effect = cycle([1, 2, 7], [7])
  untwisted = cycle([1, 2, 7], [])
  var moved = copy nowhere
  expect moved.add_moved(source, effect, region_of([cycle([1, 2, 7], [1])])) is none

  moved = nowhere
  expect moved.add_moved(source, effect, region_of([untwisted])) == place(untwisted)
}
