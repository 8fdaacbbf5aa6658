// Whether the dealt wriggles can get a dressed octopus into a position. Not every hand can.
import ./arrangement { Arrangement, all_sleeves, dressed }
import ./book { Wriggle, are_all_dealt }
import ./parity
import ./search
import ./trick { Trick }

// Some of the wriggles, however many, forwards or backwards, have just that effect.
pub spec fn can_reach(dealt: [Wriggle], position: Arrangement) -> Bool {
  any way: Trick {
    are_all_dealt(way.wriggles, dealt) and way.effect == position
  }
}

pub fn way_to(dealt: [Wriggle], position: Arrangement) -> Trick? {
  claim (result is not none) == can_reach(dealt, position)
  claim if result is some(way) {
    are_all_dealt(way.wriggles, dealt) and way.effect == position
  }

  if parity.rules_out(dealt, position) { return none }

  // The search ends at a dressed octopus. Whatever gets there from the opposite of the position has
  // the position as its effect.
  start = position.backwards()
  effects = dealt.map(wriggle => wriggle.effect) + dealt.map(wriggle => wriggle.effect.backwards())
  found = search.shortest_route(start, effects, all_sleeves)
  prove every way: Trick {
    if are_all_dealt(way.wriggles, dealt) and way.effect == position { found is not none }
  } by {
    search.steps_make_a_route(effects, start, way.wriggles)
    trick.works_from_anywhere(start, way)
  }

  route = try found
  var way = Trick.nothing()
  for at, index in route {
    invariant are_all_dealt(way.wriggles, dealt)
    invariant start.then(way.effect) == search.followed(start, effects, route[..at])

    proof arrangement.then_is_associative(start, way.effect, effects[index])
    way = way.then(Trick.of_wriggle(effects[index]))
  }

  proof arrangement.only_backwards_undoes(start, way.effect)
  proof arrangement.only_backwards_undoes(start, position)
  way
}
