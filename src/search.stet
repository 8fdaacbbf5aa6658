// Finds the fewest moves that leave some chosen sleeves done.
//
// There are up to ten million arrangements, so the search works from both ends at once, and only
// has to visit a small fraction before the two sides meet.
import ./arrangement { Arm, Arrangement, Sleeve, dressed, per_sleeve }

// The moves to make, as positions in a list of effects.
pub type Route = List<Size>

pub spec fn followed(start: Arrangement, effects: [Arrangement], route: [Size]) -> Arrangement {
  last = route.last() else return start
  followed(start, effects, route[..route.size - 1]).then(effects.get(last) else dressed())
}

// The sleeve and twist of each arm that matters. Positions that agree on these need the same moves.
type Whereabouts = [u8; 8]

fn whereabouts(position: Arrangement, goal: [Sleeve]) -> Whereabouts {
  per_sleeve(arm => {
    sleeve = position.sleeve_of[arm]
    twist = if position.is_inside_out[sleeve] { 1 } else { 0 }
    if goal.has(arm) { u8(2 * sleeve + twist) } else { u8(0) }
  })
}

data Visit { position: Arrangement, route: Route }

// The visits are in order of distance, and those from `edge` on are the farthest.
type Side { is_near: Bool, visits: List<Visit>, edge: Size, found: Map<Whereabouts, Size> }

spec fn Side.is_sound(self, start: Arrangement, effects: [Arrangement], goal: [Sleeve]) -> Bool {
  (every visit in @visits { visit.is_sound(@is_near, start, effects) })
    and every place, at in @found {
      at < @visits.size and whereabouts(@visits[at].position, goal) == place
    }
}

// On the near side, a route leads from the start to its position. On the far side, it leads from
// its position to a dressed octopus.
spec fn Visit.is_sound(self, is_near: Bool, start: Arrangement, effects: [Arrangement]) -> Bool {
  (from, to) = if is_near { (start, @position) } else { (@position, dressed()) }
  followed(from, effects, @route) == to and every choice in @route { choice < effects.size }
}

// Returns none if no moves can do it.
pub fn shortest_route(start: Arrangement, effects: [Arrangement], goal: [Sleeve]) -> Route? {
  claim if result is some(route) {
    (every choice in route { choice < effects.size })
      and every sleeve in goal { followed(start, effects, route).is_done(sleeve) }
  }

  if goal.all(sleeve => start.is_done(sleeve)) { return [] }
  var near = Side.new(true, start, goal), far = Side.new(false, dressed(), goal)
  while near.edge_size() > 0 and far.edge_size() > 0 {
    invariant near.is_near and near.is_sound(start, effects, goal)
    invariant not far.is_near and far.is_sound(start, effects, goal)

    met = if near.edge_size() <= far.edge_size() {
      near.widen(far, proof_only(start), effects, goal)
    } else {
      far.widen(near, proof_only(start), effects, goal)
    }

    if met is some(place) {
      there = near.visit_at(place)
      onward = far.visit_at(place)
      proof followed_in_two_parts(start, effects, there.route, onward.route)
      prove every arm in goal { agree_on(arm, there.position, onward.position) }
      prove every arm in goal { followed(there.position, effects, onward.route).is_done(arm) } by {
        same_route_works(arm, there.position, onward.position, effects, onward.route)
      }

      return there.route + onward.route
    }
  }

  none
}

fn Side.new(is_near: Bool, position: Arrangement, goal: [Sleeve]) -> Side {
  Side {
    is_near,
    visits: [Visit { position, route: [] }],
    edge: 0,
    found: Map.of_pairs([(whereabouts(position, goal), Size(0))]),
  }
}

fn Side.edge_size(self) -> Int { @visits.size - @edge }

fn Side.visit_at(self, place: Whereabouts) -> Visit { @visits[@found[place]] }

// Goes one move further, and stops at the first place that the other side has reached. The sides
// had none in common, so no route is shorter than the one through that place.
fn Side.widen(
  edit self,
  other: Side,
  start: ProofOnly<Arrangement>,
  effects: [Arrangement],
  goal: [Sleeve],
) -> Whereabouts? {
  proved require @is_sound(start, effects, goal)
  claim @is_sound(start, effects, goal) and @is_near == old @is_near

  old_size = @visits.size
  for at in @edge..old_size {
    invariant @is_sound(start, effects, goal)

    from = @visits[at]
    for choice, effect in effects {
      invariant @is_sound(start, effects, goal)

      position = from.position.then(if @is_near { effect } else { effect.backwards() })
      place = whereabouts(position, goal)
      if @found.has(place) { continue }
      route: Route = if @is_near { from.route + [choice] } else { [choice] + from.route }
      proof stepping_back(from.position, effects, choice, from.route)
      @found[place] = @visits.size
      @visits.push(Visit { position, route })
      if other.found.has(place) { return place }
    }
  }

  @edge = old_size
  none
}

proof fn followed_in_two_parts(
  start: Arrangement,
  effects: [Arrangement],
  first: [Size],
  second: [Size],
) {
  claim followed(start, effects, first + second)
    == followed(followed(start, effects, first), effects, second)

  if second.size > 0 {
    followed_in_two_parts(start, effects, first, second[..second.size - 1])
  }
}

proof fn stepping_back(position: Arrangement, effects: [Arrangement], choice: Size, route: [Size]) {
  require choice < effects.size
  claim followed(position.then(effects[choice].backwards()), effects, [choice] + route)
    == followed(position, effects, route)

  followed_in_two_parts(position.then(effects[choice].backwards()), effects, [choice], route)
  arrangement.then_is_associative(position, effects[choice].backwards(), effects[choice])
  arrangement.dressed_changes_nothing(position)
}

spec fn agree_on(arm: Arm, one: Arrangement, other: Arrangement) -> Bool {
  sleeve = one.sleeve_of[arm]
  other.sleeve_of[arm] == sleeve and other.is_inside_out[sleeve] == one.is_inside_out[sleeve]
}

// Where an arm goes, and how it's twisted, doesn't depend on the other arms.
proof fn same_route_works(
  arm: Arm,
  one: Arrangement,
  other: Arrangement,
  effects: [Arrangement],
  route: [Size],
) {
  require agree_on(arm, one, other)
  claim agree_on(arm, followed(one, effects, route), followed(other, effects, route))

  if route.size > 0 {
    same_route_works(arm, one, other, effects, route[..route.size - 1])
  }
}
