// Finds the fewest moves that leave some chosen sleeves done.
//
// There are up to ten million arrangements, so the search works from both ends at once, and only
// has to visit a small fraction before the two sides meet.
part search_proofs

import ./arrangement { Arm, Arrangement, Sleeve, dressed, per_sleeve }

// The moves to make, as positions in a list of effects.
pub type Route = List<Size>

pub spec fn followed(start: Arrangement, effects: [Arrangement], route: [Size]) -> Arrangement {
  last = route.last() else return start
  followed(start, effects, route[..route.size - 1]).then(effects.get(last) else dressed())
}

pub spec fn is_route(
  route: [Size],
  start: Arrangement,
  effects: [Arrangement],
  goal: [Sleeve],
) -> Bool {
  (every choice in route { choice < effects.size })
    and every sleeve in goal { followed(start, effects, route).is_done(sleeve) }
}

// Any route at all, even one that's too long to store.
pub spec data Rival { route: List<Size> }

// The sleeve and twist of each arm that matters. Positions that agree on these need the same moves.
type Whereabouts = [u8; 8]

fn whereabouts(position: Arrangement, goal: [Sleeve]) -> Whereabouts {
  per_sleeve(arm => {
    sleeve = position.sleeve_of[arm]
    twist = if position.is_inside_out[sleeve] { 1 } else { 0 }
    if goal.has(arm) { u8(2 * sleeve + twist) } else { u8(0) }
  })
}

data Visit { position: Arrangement, route: Route }

// The visits are in order of distance, and those from `edge` on are the farthest.
type Side {
  is_near: Bool,
  visits: List<Visit>,
  edge: Size,
  found: Map<Whereabouts, Size>,
  depth: ProofOnly<Int>,  // How many times it has been widened.
}

// Returns none if no moves can do it.
pub fn shortest_route(start: Arrangement, effects: [Arrangement], goal: [Sleeve]) -> Route? {
  claim if result is some(route) { is_route(route, start, effects, goal) }

  // If there's any way to do it, one is found, and it's no longer.
  claim every rival: Rival {
    if is_route(rival.route, start, effects, goal) {
      result is some(route) and route.size <= rival.route.size
    }
  }

  if goal.all(sleeve => start.is_done(sleeve)) { return [] }
  var near = Side.new(true, start, goal), far = Side.new(false, dressed(), goal)
  proof starts_thorough(near, start, effects, goal)
  proof starts_thorough(far, start, effects, goal)
  proof home_is_done(start, goal)
  while near.edge_size() > 0 and far.edge_size() > 0 {
    invariant near.is_near and near.is_sound(start, effects, goal)
    invariant not far.is_near and far.is_sound(start, effects, goal)
    invariant near.is_thorough(start, effects, goal) and far.is_thorough(start, effects, goal)
    invariant are_apart(near, far)

    spec searched = near.depth + far.depth
    prove every rival: Rival {
      if is_route(rival.route, start, effects, goal) { rival.route.size > searched }
    } by {
      is_longer_than_both(rival.route, near, near.depth, far, far.depth, start, effects, goal)
    }

    met = if near.edge_size() <= far.edge_size() {
      near.widen(far, proof_only(start), effects, goal)
    } else {
      far.widen(near, proof_only(start), effects, goal)
    }

    if met is some(place) {
      there = near.visit_at(place)
      onward = far.visit_at(place)
      proof followed_in_two_parts(start, effects, there.route, onward.route)

      // Both visits are filed under the same place, so their arms that matter are alike.
      prove whereabouts(there.position, goal) == whereabouts(onward.position, goal)
      proof whereabouts_agree(there.position, onward.position, goal)
      prove every arm in goal { followed(there.position, effects, onward.route).is_done(arm) } by {
        same_route_works(arm, there.position, onward.position, effects, onward.route)
      }

      prove there.route.size + onward.route.size <= searched + 1
      return there.route + onward.route
    }
  }

  prove every rival: Rival { not is_route(rival.route, start, effects, goal) } by {
    dead_end_has_no_route(rival.route, near, far, start, effects, goal)
  }

  none
}

fn Side.new(is_near: Bool, position: Arrangement, goal: [Sleeve]) -> Side {
  Side {
    is_near,
    visits: [Visit { position, route: [] }],
    edge: 0,
    found: Map.of_pairs([(whereabouts(position, goal), Size(0))]),
    depth: proof_only(0),
  }
}

fn Side.edge_size(self) -> Int { @visits.size - @edge }

fn Side.visit_at(self, place: Whereabouts) -> Visit { @visits[@found[place]] }

// Goes one move further, and stops at the first place that the other side has reached. The sides
// had none in common, so no route is shorter than the one through that place.
fn Side.widen(
  edit self,
  other: Side,
  start: ProofOnly<Arrangement>,
  effects: [Arrangement],
  goal: [Sleeve],
) -> Whereabouts? {
  proved require @is_sound(start, effects, goal)
  proved require @is_thorough(start, effects, goal) and @edge < @visits.size
  proved require are_apart(self, other)
  claim @is_sound(start, effects, goal) and @is_near == old @is_near
  claim @has_no_route_over(old @depth + 1)
  claim if result is none {
    @is_thorough(start, effects, goal) and are_apart(self, other)
  }

  old_size = @visits.size
  for at in @edge..old_size {
    invariant @is_sound(start, effects, goal)
    invariant @has_grown_from(old self) and @has_no_route_over(@depth + 1)
    invariant @has_expanded(at, effects, goal)
    invariant are_apart(self, other)

    from = @visits[at]
    for choice, effect in effects {
      invariant @is_sound(start, effects, goal)
      invariant @has_grown_from(old self) and @has_no_route_over(@depth + 1)
      invariant @has_expanded(at, effects, goal)
      invariant are_apart(self, other)
      invariant every tried in effects[..choice] {
        @has_found(stepped(@is_near, from.position, tried), goal)
      }

      position = from.position.then(if @is_near { effect } else { effect.backwards() })
      place = whereabouts(position, goal)
      if @found.has(place) { continue }
      route: Route = if @is_near { from.route + [choice] } else { [choice] + from.route }
      proof stepping_back(from.position, effects, choice, from.route)
      @found[place] = @visits.size
      @visits.push(Visit { position, route })
      if other.found.has(place) { return place }
    }
  }

  @edge = old_size
  @depth = proof_only(@depth + 1)
  proof covers_one_more(old self, self, old @depth, start, effects, goal)
  none
}
