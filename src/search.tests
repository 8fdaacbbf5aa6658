import ./arrangement { cycle }

// These keep to five sleeves, so that a plain search can visit every position.
const effects: List<Arrangement> = [cycle([0, 1, 2], [1]), cycle([1, 2, 3, 4], [3, 4])]

type Index = Int where 0 <= it < 2
type Used = Int where 0 <= it < 5

fn after(start: Arrangement, route: [Size]) -> Arrangement {
  var position = start
  for index in route { position = position.then(effects[index]) }
  position
}

// Widens from the start alone, and keeps track of every arm.
fn plain_distance(start: Arrangement, goal: [Sleeve]) -> Int {
  var reached = Set.of([start]), distance = 0
  while not reached.any(position => goal.all(sleeve => position.is_done(sleeve))) {
    for position in reached.keys() {
      for effect in effects { reached.add(position.then(effect)) }
    }

    distance += 1
  }

  distance
}

test "a route reaches the goal, and none is shorter" (scramble: [Index; 20], sleeves: List<Used>) {
  start = after(dressed(), scramble.map(index => Size(index)))
  goal = sleeves.map(sleeve => Sleeve(sleeve))
  route = shortest_route(start, effects, goal) else panic("a scramble can be undone")
  expect goal.all(sleeve => after(start, route).is_done(sleeve))
  expect route.size == plain_distance(start, goal)
}

test "there's no route to a sleeve that the moves never reach" {
  expect shortest_route(cycle([0, 7], []), effects, [0]) is none
  expect shortest_route(cycle([], [7]), effects, [0, 7]) is none
}
