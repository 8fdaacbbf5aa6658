// Finds the fewest moves that leave some chosen sleeves done.
//
// There are up to ten million arrangements, so the search works from both ends at once, and only
// has to visit a few thousand before the two sides meet.
import arrays
import ./arrangement { Arrangement, Sleeve, all_sleeves, dressed }

// The moves to make, as positions in a list of effects.
pub type Route = List<Size>

// The sleeve and twist of each arm that matters. Positions that agree on these need the same moves.
type Whereabouts = [u8; 8]

fn whereabouts(position: Arrangement, goal: [Sleeve]) -> Whereabouts {
  arrays.map(all_sleeves, arm => {
    sleeve = position.sleeve_of[arm]
    twist = if position.is_inside_out[sleeve] { 1 } else { 0 }
    if goal.has(arm) { u8(2 * sleeve + twist) } else { u8(0) }
  })
}

// On the near side, the route leads from the start to this position. On the far side, it leads from
// this position to a dressed octopus.
data Visit { position: Arrangement, route: Route }

// The visits are in order of distance, and those from `edge` on are the farthest.
type Side { is_near: Bool, visits: List<Visit>, edge: Size, found: Map<Whereabouts, Size> }

// Returns none if no moves can do it.
pub fn shortest_route(start: Arrangement, effects: [Arrangement], goal: [Sleeve]) -> Route? {
  if goal.all(sleeve => start.is_done(sleeve)) { return [] }
  var near = Side.new(true, start, goal), far = Side.new(false, dressed(), goal)
  while near.edge_size() > 0 and far.edge_size() > 0 {
    met = if near.edge_size() <= far.edge_size() {
      near.widen(far, effects, goal)
    } else {
      far.widen(near, effects, goal)
    }

    if met is some(place) { return near.route_at(place) + far.route_at(place) }
  }

  none
}

fn Side.new(is_near: Bool, position: Arrangement, goal: [Sleeve]) -> Side {
  Side {
    is_near,
    visits: [Visit { position, route: [] }],
    edge: 0,
    found: Map.of_pairs([(whereabouts(position, goal), Size(0))]),
  }
}

fn Side.edge_size(self) -> Int { @visits.size - @edge }

fn Side.route_at(self, place: Whereabouts) -> Route { @visits[@found[place]].route }

// Goes one move further, and stops at the first place that the other side has reached. The sides
// had none in common, so no route is shorter than the one through that place.
fn Side.widen(edit self, other: Side, effects: [Arrangement], goal: [Sleeve]) -> Whereabouts? {
  old_size = @visits.size
  for at in @edge..old_size {
    from = @visits[at]
    for choice, effect in effects {
      position = from.position.then(if @is_near { effect } else { effect.backwards() })
      place = whereabouts(position, goal)
      if @found.has(place) { continue }
      route: Route = if @is_near { from.route + [choice] } else { [choice] + from.route }
      @found[place] = @visits.size
      @visits.push(Visit { position, route })
      if other.found.has(place) { return place }
    }
  }

  @edge = old_size
  none
}
