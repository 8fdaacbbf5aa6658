// Finds the fewest moves that leave some chosen sleeves done.
//
// The search works from both ends at once, so it usually visits few positions before the sides
// meet. On some hands they cover millions first, and each of the player's tricks is more moves to
// try from all of those. So it moves whole regions, and never one position at a time.
part search_proofs

import ./arrangement { Arrangement, Sleeve, dressed }
import ./region { Place, Region }
import ./trick { performed }

// The moves to make, as indexes into a list of effects.
pub type Route = List<Size>

pub spec fn followed(start: Arrangement, effects: [Arrangement], route: [Size]) -> Arrangement {
  last = route.last() else return start
  followed(start, effects, route[..route.size - 1]).then(effects.get(last) else dressed())
}

pub spec fn is_route(
  route: [Size],
  start: Arrangement,
  effects: [Arrangement],
  goal: [Sleeve],
) -> Bool {
  (every index in route { index < effects.size })
    and every sleeve in goal { followed(start, effects, route).is_done(sleeve) }
}

// Any route at all, even one that's too long to store.
pub spec data Rival { route: List<Size> }

// The near side's end is the start, and the far side's is a dressed octopus.
data End { is_near: Bool, place: Place }

// `within[n]` has the places that are at most n moves from the end.
type Side { end: End, within: List<Region> }

// Returns none if no moves can do it.
pub fn shortest_route(start: Arrangement, effects: [Arrangement], goal: [Sleeve]) -> Route? {
  claim if result is some(route) { is_route(route, start, effects, goal) }

  // If there's any way to do it, one is found, and it's no longer.
  claim every rival: Rival {
    if is_route(rival.route, start, effects, goal) {
      result is some(route) and route.size <= rival.route.size
    }
  }

  if goal.all(sleeve => start.is_done(sleeve)) { return [] }
  var near = Side.new(End { is_near: true, place: Place.of(start, goal) })
  var far = Side.new(End { is_near: false, place: Place.of(dressed(), goal) })

  // The sides start apart, since the goal isn't done yet.
  proof region.home_is_done(start, goal)
  while not near.is_stuck() and not far.is_stuck() {
    invariant near.is_exact(effects) and far.is_exact(effects)

    // The sides haven't met, so any route is longer than their depths together.
    invariant near.reach().is_apart_from(far.reach())

    spec searched = near.depth() + far.depth()
    prove every rival: Rival {
      if is_route(rival.route, start, effects, goal) { rival.route.size > searched }
    } by {
      is_longer_than_both(rival.route, near, near.depth(), far, far.depth(), start, effects, goal)
    }

    met = if near.reach().seating_count() <= far.reach().seating_count() {
      near.widen(far.reach(), effects)
    } else {
      far.widen(near.reach(), effects)
    }

    if met is some(place) {
      there = near.route(place, near.depth() + 1, effects)
      onward = far.route(place, far.depth() + 1, effects)
      proof halves_make_a_route(there, place, onward, start, effects, goal)
      return there + onward
    }
  }

  prove every rival: Rival { not is_route(rival.route, start, effects, goal) } by {
    dead_end_has_no_route(rival.route, near, far, start, effects, goal)
  }

  none
}

// What a move does to a place, on the way out from this end and on the way back in.
fn End.outward(self, effect: Arrangement) -> Arrangement {
  if @is_near { effect } else { effect.backwards() }
}

fn End.inward(self, effect: Arrangement) -> Arrangement { @outward(effect).backwards() }

fn Side.new(end: End) -> Side { Side { end, within: [Region.of(end.place)] } }

fn Side.depth(self) -> Int { @within.size - 1 }

fn Side.reach(self) -> read Region { @within[@depth()] }

fn Side.is_stuck(self) -> Bool { @depth() > 0 and @reach() == @within[@depth() - 1] }

// Goes one move further, unless that leads to a place that the other side has reached. The sides
// had none in common, so no route is shorter than the one through that place.
fn Side.widen(edit self, other: Region, effects: [Arrangement]) -> Place? {
  proved require @is_exact(effects) and @reach().is_apart_from(other)
  claim @is_exact(effects) and @end == old @end
  claim if result is some(met) {
    identical(self, old self) and other.has(met) and is_within(@depth() + 1, met, @end, effects)
  } else {
    @reach().is_apart_from(other)
  }

  var wider = copy @reach()
  for at, effect in effects {
    invariant every place: Place {
      wider.has(place)
        == (@reach().has(place)
          or any tried in effects[..at] { @reach().has(place.then(@end.inward(tried))) })
    }

    if wider.add_moved(@reach(), @end.outward(effect), other) is some(met) { return met }
  }

  @within.push(wider)
  none
}

// The route between the side's end and a place that's within so many moves of it.
fn Side.route(self, place: Place, moves: Int, effects: [Arrangement]) -> Route {
  proved require @is_exact(effects) and 0 <= moves <= @depth() + 1
  proved require is_within(moves, place, @end, effects)
  decreases moves
  claim links(result, @end, place, effects) and result.size <= moves
  claim if moves > 0 and @within[moves - 1].has(place) { result.size < moves }

  if moves == 0 { return [] }
  closer = @within[moves - 1]
  if closer.has(place) { return @route(place, moves - 1, effects) }
  found = effects.find_where(effect => closer.has(place.then(@end.inward(effect))))

  // The place was reached from a closer one, so some move leads back there.
  prove found is not none

  index = found else never
  rest = @route(place.then(@end.inward(effects[index])), moves - 1, effects)
  proof links_one_more(rest, index, @end, place, effects)
  if @end.is_near { rest + [index] } else { [index] + rest }
}
