// Why the search's route works, and why no other is shorter.
part of search

// The place is at most this many moves from the end.
spec fn is_within(moves: Int, place: Place, end: End, effects: [Arrangement]) -> Bool {
  if moves <= 0 { return place == end.place }
  is_within(moves - 1, place, end, effects) or any effect in effects {
    is_within(moves - 1, place.then(end.inward(effect)), end, effects)
  }
}

spec fn Side.is_exact(self, effects: [Arrangement]) -> Bool {
  @within.size > 0 and every moves in 0..@within.size {
    every place: Place {
      @within[moves].has(place) == is_within(moves, place, @end, effects)
    }
  }
}

spec fn Side.covers(self, moves: Int, effects: [Arrangement]) -> Bool {
  @within.size > 0 and every place: Place {
    if is_within(moves, place, @end, effects) { @reach().has(place) }
  }
}

spec fn are_ends(near: End, far: End, start: Arrangement, goal: [Sleeve]) -> Bool {
  near == End { is_near: true, place: Place.of(start, goal) }
    and far == End { is_near: false, place: Place.of(dressed(), goal) }
}

// This is `followed`, for the arms that matter.
spec fn carried(from: Place, effects: [Arrangement], route: [Size]) -> Place {
  last = route.last() else return from
  carried(from, effects, route[..route.size - 1]).then(effects.get(last) else dressed())
}

// On the near side, a route leads from the end to the place. On the far side, it leads back.
spec fn links(route: [Size], end: End, place: Place, effects: [Arrangement]) -> Bool {
  (from, to) = if end.is_near { (end.place, place) } else { (place, end.place) }
  carried(from, effects, route) == to and every index in route { index < effects.size }
}

proof fn carried_follows(
  start: Arrangement,
  effects: [Arrangement],
  route: [Size],
  goal: [Sleeve],
) {
  claim carried(Place.of(start, goal), effects, route)
    == Place.of(followed(start, effects, route), goal)

  if route.last() is some(last) {
    earlier = route[..route.size - 1]
    carried_follows(start, effects, earlier, goal)
    region.place_follows_position(
      followed(start, effects, earlier),
      effects.get(last) else dressed(),
      goal,
    )
  }
}

proof fn carried_in_two_parts(from: Place, effects: [Arrangement], first: [Size], second: [Size]) {
  claim carried(from, effects, first + second)
    == carried(carried(from, effects, first), effects, second)

  if second.size > 0 {
    carried_in_two_parts(from, effects, first, second[..second.size - 1])
  }
}

proof fn links_one_more(rest: [Size], index: Size, end: End, place: Place, effects: [Arrangement]) {
  require index < effects.size and links(rest, end, place.then(end.inward(effects[index])), effects)
  claim links(if end.is_near { rest + [index] } else { [index] + rest }, end, place, effects)

  effect = effects[index]
  if end.is_near {
    region.move_is_undone(place, effect)
  } else {
    prove end.inward(effect) == effect
    carried_in_two_parts(place, effects, [index], rest)
  }
}

proof fn halves_make_a_route(
  there: [Size],
  place: Place,
  onward: [Size],
  start: Arrangement,
  effects: [Arrangement],
  goal: [Sleeve],
) {
  require links(there, End { is_near: true, place: Place.of(start, goal) }, place, effects)
  require links(onward, End { is_near: false, place: Place.of(dressed(), goal) }, place, effects)
  claim is_route(there + onward, start, effects, goal)

  carried_in_two_parts(Place.of(start, goal), effects, there, onward)
  carried_follows(start, effects, there + onward, goal)
}

// A side that has stopped growing has found all that it ever could.
proof fn dead_end_covers(side: Side, more: Int, effects: [Arrangement]) {
  require side.is_exact(effects) and side.is_stuck() and more >= 0
  claim side.covers(side.depth() + more, effects)

  if more > 0 {
    dead_end_covers(side, more - 1, effects)
    prove every place: Place {
      side.reach().has(place) == side.within[side.depth() - 1].has(place)
    }
  }
}

proof fn route_leads_within(route: [Size], moves: Int, near: End, effects: [Arrangement]) {
  require near.is_near and route.size <= moves and every index in route { index < effects.size }
  decreases moves
  claim is_within(moves, carried(near.place, effects, route), near, effects)

  if moves > route.size {
    route_leads_within(route, moves - 1, near, effects)
  } else if route.last() is some(last) {
    earlier = route[..route.size - 1]
    route_leads_within(earlier, moves - 1, near, effects)
    region.move_is_undone(carried(near.place, effects, earlier), effects[last])
  }
}

// After `at` of its moves, a route has only the rest of them to go.
proof fn route_ends_within(
  route: [Size],
  at: Int,
  moves: Int,
  from: Place,
  far: End,
  effects: [Arrangement],
) {
  require not far.is_near and links(route, far, from, effects)
  require 0 <= at <= route.size <= at + moves
  decreases moves
  claim is_within(moves, carried(from, effects, route[..at]), far, effects)

  if at + moves > route.size {
    route_ends_within(route, at, moves - 1, from, far, effects)
  } else if at < route.size {
    route_ends_within(route, at + 1, moves - 1, from, far, effects)
    prove far.inward(effects[route[at]]) == effects[route[at]]
  }
}

// Otherwise some place along the route would have been found by both sides.
proof fn is_longer_than_both(
  route: [Size],
  near: Side,
  near_moves: Int,
  far: Side,
  far_moves: Int,
  start: Arrangement,
  effects: [Arrangement],
  goal: [Sleeve],
) {
  require are_ends(near.end, far.end, start, goal)
  require near_moves >= 0 and near.covers(near_moves, effects)
  require far_moves >= 0 and far.covers(far_moves, effects)
  require near.reach().is_apart_from(far.reach()) and is_route(route, start, effects, goal)
  claim route.size > near_moves + far_moves

  if route.size <= near_moves + far_moves {
    at = min(route.size, near_moves)
    carried_follows(start, effects, route, goal)
    route_leads_within(route[..at], near_moves, near.end, effects)
    route_ends_within(route, at, far_moves, near.end.place, far.end, effects)

    // The near side has been here.
    prove near.reach().has(carried(near.end.place, effects, route[..at]))

    // So has the far side, though they're apart.
    prove far.reach().has(carried(near.end.place, effects, route[..at]))
  }
}

proof fn dead_end_has_no_route(
  route: [Size],
  near: Side,
  far: Side,
  start: Arrangement,
  effects: [Arrangement],
  goal: [Sleeve],
) {
  require are_ends(near.end, far.end, start, goal)
  require near.is_exact(effects) and far.is_exact(effects)
  require near.reach().is_apart_from(far.reach()) and (near.is_stuck() or far.is_stuck())
  claim not is_route(route, start, effects, goal)

  if is_route(route, start, effects, goal) {
    if near.is_stuck() {
      dead_end_covers(near, route.size, effects)
      is_longer_than_both(
        route,
        near,
        near.depth() + route.size,
        far,
        far.depth(),
        start,
        effects,
        goal,
      )
    } else {
      dead_end_covers(far, route.size, effects)
      is_longer_than_both(
        route,
        near,
        near.depth(),
        far,
        far.depth() + route.size,
        start,
        effects,
        goal,
      )
    }
  }
}

// A proof's lists have no limit, but an index into one has to fit in a Size.
const longest_list = 1 << 48

// A step that changes nothing needn't be among the effects.
pub spec fn can_take(effects: [Arrangement], step: Arrangement) -> Bool {
  step == dressed() or effects.has(step)
}

// The same steps as a route, without those that aren't among the effects.
spec fn rival_of(effects: [Arrangement], steps: [Arrangement]) -> Rival {
  last = steps.last() else return Rival { route: [] }
  earlier = rival_of(effects, steps[..steps.size - 1])
  index = effects.find(last) else return earlier
  if index < longest_list { Rival { route: earlier.route + [index] } } else { earlier }
}

// This turns what `shortest_route` claims of rivals into a fact about any effects done in turn.
pub proof fn steps_make_a_route(effects: [Arrangement], start: Arrangement, steps: [Arrangement]) {
  require effects.size <= longest_list and every step in steps { can_take(effects, step) }

  spec route = rival_of(effects, steps).route
  claim route.size <= steps.size and every index in route { index < effects.size }
  claim followed(start, effects, route) == performed(start, steps)

  if steps.size > 0 {
    earlier = steps[..steps.size - 1]
    steps_make_a_route(effects, start, earlier)
    arrangement.dressed_changes_nothing(performed(start, earlier))
  }
}
