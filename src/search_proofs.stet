// Why the search's route works, and why no other is shorter.
part of search

spec fn Side.is_sound(self, start: Arrangement, effects: [Arrangement], goal: [Sleeve]) -> Bool {
  (every visit in @visits { visit.is_sound(@is_near, start, effects) })
    and every place, at in @found {
      at < @visits.size and whereabouts(@visits[at].position, goal) == place
    }
}

// On the near side, a route leads from the start to its position. On the far side, it leads from
// its position to a dressed octopus.
spec fn Visit.is_sound(self, is_near: Bool, start: Arrangement, effects: [Arrangement]) -> Bool {
  (from, to) = if is_near { (start, @position) } else { (@position, dressed()) }
  followed(from, effects, @route) == to and every choice in @route { choice < effects.size }
}

proof fn followed_in_two_parts(
  start: Arrangement,
  effects: [Arrangement],
  first: [Size],
  second: [Size],
) {
  claim followed(start, effects, first + second)
    == followed(followed(start, effects, first), effects, second)

  if second.size > 0 {
    followed_in_two_parts(start, effects, first, second[..second.size - 1])
  }
}

proof fn stepping_back(position: Arrangement, effects: [Arrangement], choice: Size, route: [Size]) {
  require choice < effects.size
  claim followed(position.then(effects[choice].backwards()), effects, [choice] + route)
    == followed(position, effects, route)

  followed_in_two_parts(position.then(effects[choice].backwards()), effects, [choice], route)
  arrangement.then_is_associative(position, effects[choice].backwards(), effects[choice])
  arrangement.dressed_changes_nothing(position)
}

spec fn agree_on(arm: Arm, one: Arrangement, other: Arrangement) -> Bool {
  sleeve = one.sleeve_of[arm]
  other.sleeve_of[arm] == sleeve and other.is_inside_out[sleeve] == one.is_inside_out[sleeve]
}

// Where an arm goes, and how it's twisted, doesn't depend on the other arms.
proof fn same_route_works(
  arm: Arm,
  one: Arrangement,
  other: Arrangement,
  effects: [Arrangement],
  route: [Size],
) {
  require agree_on(arm, one, other)
  claim agree_on(arm, followed(one, effects, route), followed(other, effects, route))

  if route.size > 0 {
    same_route_works(arm, one, other, effects, route[..route.size - 1])
  }
}

// One move away from the side's own end.
spec fn stepped(is_near: Bool, position: Arrangement, effect: Arrangement) -> Arrangement {
  position.then(if is_near { effect } else { effect.backwards() })
}

// As far as the goal's arms go, the position is at most this many moves from the side's own end.
spec fn is_within(
  moves: Int,
  position: Arrangement,
  is_near: Bool,
  start: Arrangement,
  effects: [Arrangement],
  goal: [Sleeve],
) -> Bool {
  if moves <= 0 {
    return whereabouts(position, goal) == whereabouts(if is_near { start } else { dressed() }, goal)
  }

  is_within(moves - 1, position, is_near, start, effects, goal) or any effect in effects {
    is_within(moves - 1, stepped(not is_near, position, effect), is_near, start, effects, goal)
  }
}

spec fn Side.has_found(self, position: Arrangement, goal: [Sleeve]) -> Bool {
  @found.has(whereabouts(position, goal))
}

spec fn Side.covers(
  self,
  moves: Int,
  start: Arrangement,
  effects: [Arrangement],
  goal: [Sleeve],
) -> Bool {
  every position: Arrangement {
    if is_within(moves, position, @is_near, start, effects, goal) { @has_found(position, goal) }
  }
}

// Every move has been tried from this many of the first visits.
spec fn Side.has_expanded(self, count: Int, effects: [Arrangement], goal: [Sleeve]) -> Bool {
  count <= @visits.size and every at in 0..count {
    every effect in effects {
      @has_found(stepped(@is_near, @visits[at].position, effect), goal)
    }
  }
}

spec fn Side.has_no_route_over(self, moves: Int) -> Bool {
  every visit in @visits { visit.route.size <= moves }
}

// Between widenings, a side has found all that's within its depth, and nothing that's beyond it.
spec fn Side.is_thorough(self, start: Arrangement, effects: [Arrangement], goal: [Sleeve]) -> Bool {
  0 <= @depth <= @edge
    and @has_expanded(@edge, effects, goal)
    and @covers(@depth, start, effects, goal)
    and @has_no_route_over(@depth)
}

spec fn Side.has_grown_from(self, earlier: Side) -> Bool {
  @is_near == earlier.is_near
    and @visits.size >= earlier.visits.size
    and (every at in 0..earlier.visits.size { @visits[at] == earlier.visits[at] })
    and every place, _ in earlier.found { @found.has(place) }
}

spec fn are_apart(one: Side, other: Side) -> Bool {
  every place: Whereabouts { not (one.found.has(place) and other.found.has(place)) }
}

proof fn starts_thorough(side: Side, start: Arrangement, effects: [Arrangement], goal: [Sleeve]) {
  require side.has_found(if side.is_near { start } else { dressed() }, goal)
  claim side.covers(0, start, effects, goal)
}

proof fn whereabouts_agree(one: Arrangement, other: Arrangement, goal: [Sleeve]) {
  claim (whereabouts(one, goal) == whereabouts(other, goal))
    == every arm in goal { agree_on(arm, one, other) }
}

proof fn home_is_done(position: Arrangement, goal: [Sleeve]) {
  claim (whereabouts(position, goal) == whereabouts(dressed(), goal))
    == every sleeve in goal { position.is_done(sleeve) }
}

proof fn same_move_works(
  one: Arrangement,
  other: Arrangement,
  effect: Arrangement,
  goal: [Sleeve],
) {
  require whereabouts(one, goal) == whereabouts(other, goal)
  claim whereabouts(one.then(effect), goal) == whereabouts(other.then(effect), goal)

  whereabouts_agree(one, other, goal)
  whereabouts_agree(one.then(effect), other.then(effect), goal)
}

proof fn step_is_undone(is_near: Bool, position: Arrangement, effect: Arrangement) {
  claim stepped(is_near, stepped(not is_near, position, effect), effect) == position

  arrangement.then_is_associative(position, effect, effect.backwards())
  arrangement.then_is_associative(position, effect.backwards(), effect)
  arrangement.dressed_changes_nothing(position)
}

// A visit stands for every position with its whereabouts, so trying a move from it tries it from
// all.
proof fn finds_neighbor(
  earlier: Side,
  side: Side,
  position: Arrangement,
  effect: Arrangement,
  start: Arrangement,
  effects: [Arrangement],
  goal: [Sleeve],
) {
  require earlier.is_sound(start, effects, goal) and side.has_grown_from(earlier)
  require side.has_expanded(earlier.visits.size, effects, goal) and effects.has(effect)
  require earlier.has_found(stepped(not side.is_near, position, effect), goal)
  claim side.has_found(position, goal)

  neighbor = stepped(not side.is_near, position, effect)
  at = earlier.found[whereabouts(neighbor, goal)]
  visited = side.visits[at].position
  same_move_works(visited, neighbor, if side.is_near { effect } else { effect.backwards() }, goal)
  step_is_undone(side.is_near, position, effect)
}

proof fn covers_one_more(
  earlier: Side,
  side: Side,
  moves: Int,
  start: Arrangement,
  effects: [Arrangement],
  goal: [Sleeve],
) {
  require earlier.is_sound(start, effects, goal) and side.has_grown_from(earlier)
  require side.has_expanded(earlier.visits.size, effects, goal)
  require moves >= 0 and earlier.covers(moves, start, effects, goal)
  claim side.covers(moves + 1, start, effects, goal)

  prove every position: Arrangement {
    every effect in effects {
      if earlier.has_found(stepped(not side.is_near, position, effect), goal) {
        side.has_found(position, goal)
      }
    }
  } by {
    finds_neighbor(earlier, side, position, effect, start, effects, goal)
  }
}

// A side with no edge left has found all that it ever could.
proof fn dead_end_covers(
  side: Side,
  more: Int,
  start: Arrangement,
  effects: [Arrangement],
  goal: [Sleeve],
) {
  require side.is_sound(start, effects, goal) and side.is_thorough(start, effects, goal)
  require side.edge == side.visits.size and more >= 0
  claim side.covers(side.depth + more, start, effects, goal)

  if more > 0 {
    dead_end_covers(side, more - 1, start, effects, goal)
    covers_one_more(side, side, side.depth + more - 1, start, effects, goal)
  }
}

proof fn route_leads_within(
  route: [Size],
  moves: Int,
  start: Arrangement,
  effects: [Arrangement],
  goal: [Sleeve],
) {
  require route.size <= moves and every choice in route { choice < effects.size }
  decreases moves
  claim is_within(moves, followed(start, effects, route), true, start, effects, goal)

  if moves > route.size {
    route_leads_within(route, moves - 1, start, effects, goal)
  } else if route.last() is some(last) {
    earlier = route[..route.size - 1]
    route_leads_within(earlier, moves - 1, start, effects, goal)
    step_is_undone(false, followed(start, effects, earlier), effects[last])
  }
}

// After `at` of its moves, a route has only the rest of them to go.
proof fn route_ends_within(
  route: [Size],
  at: Int,
  moves: Int,
  start: Arrangement,
  effects: [Arrangement],
  goal: [Sleeve],
) {
  require is_route(route, start, effects, goal) and 0 <= at <= route.size <= at + moves
  decreases moves
  claim is_within(moves, followed(start, effects, route[..at]), false, start, effects, goal)

  if at + moves > route.size {
    route_ends_within(route, at, moves - 1, start, effects, goal)
  } else if at < route.size {
    route_ends_within(route, at + 1, moves - 1, start, effects, goal)
  }
}

// Otherwise some position along the route would have been found by both sides.
proof fn is_longer_than_both(
  route: [Size],
  near: Side,
  near_moves: Int,
  far: Side,
  far_moves: Int,
  start: Arrangement,
  effects: [Arrangement],
  goal: [Sleeve],
) {
  require near.is_near and near_moves >= 0 and near.covers(near_moves, start, effects, goal)
  require not far.is_near and far_moves >= 0 and far.covers(far_moves, start, effects, goal)
  require are_apart(near, far) and is_route(route, start, effects, goal)
  claim route.size > near_moves + far_moves

  if route.size <= near_moves + far_moves {
    at = min(route.size, near_moves)
    route_leads_within(route[..at], near_moves, start, effects, goal)
    route_ends_within(route, at, far_moves, start, effects, goal)

    // Both sides have been here, though they're apart.
    prove near.has_found(followed(start, effects, route[..at]), goal)
    prove far.has_found(followed(start, effects, route[..at]), goal)
  }
}

proof fn dead_end_has_no_route(
  route: [Size],
  near: Side,
  far: Side,
  start: Arrangement,
  effects: [Arrangement],
  goal: [Sleeve],
) {
  require near.is_near
    and near.is_sound(start, effects, goal)
    and near.is_thorough(start, effects, goal)
  require not far.is_near
    and far.is_sound(start, effects, goal)
    and far.is_thorough(start, effects, goal)
  require are_apart(near, far) and (near.edge == near.visits.size or far.edge == far.visits.size)
  claim not is_route(route, start, effects, goal)

  if is_route(route, start, effects, goal) {
    if near.edge == near.visits.size {
      dead_end_covers(near, route.size, start, effects, goal)
      is_longer_than_both(
        route,
        near,
        near.depth + route.size,
        far,
        far.depth,
        start,
        effects,
        goal,
      )
    } else {
      dead_end_covers(far, route.size, start, effects, goal)
      is_longer_than_both(
        route,
        near,
        near.depth,
        far,
        far.depth + route.size,
        start,
        effects,
        goal,
      )
    }
  }
}
