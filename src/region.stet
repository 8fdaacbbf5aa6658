// Sets of positions that can be moved all at once, and that follow only the arms that matter.
import ./arrangement { Arrangement, Sleeve, dressed, per_sleeve, sleeve_count }
import ./twists { TwistSet, Twists }

// The sleeve that an arm is in, or `anywhere` if the arm doesn't matter.
type Seat = u8 where it <= sleeve_count
type Seating = [Seat; 8]

const anywhere: Seat = sleeve_count

// The sleeve and twist of each arm that matters. Positions that agree on these need the same moves.
pub type Place { seating: Seating, twists: Twists }

pub fn Place.of(position: Arrangement, goal: [Sleeve]) -> Place {
  Place {
    seating: per_sleeve(arm => if goal.has(arm) {
      Seat(position.sleeve_of[arm])
    } else {
      anywhere
    }),
    twists: per_sleeve(arm => goal.has(arm) and position.is_inside_out[position.sleeve_of[arm]]),
  }
}

pub fn Place.then(self, effect: Arrangement) -> Place {
  seating = reseated(@seating, effect)
  Place { seating, twists: twists.turned(@twists, turned_arms(seating, effect)) }
}

fn reseated(seating: Seating, effect: Arrangement) -> Seating {
  per_sleeve(arm => {
    if seating[arm] == anywhere { anywhere } else { Seat(effect.sleeve_of[seating[arm]]) }
  })
}

// The arms whose cuffs the effect turns, once it has brought them to this seating.
fn turned_arms(seating: Seating, effect: Arrangement) -> Twists {
  per_sleeve(arm => seating[arm] != anywhere and effect.is_inside_out[seating[arm]])
}

// Where an arm goes, and how it's twisted, doesn't depend on the other arms.
pub proof fn place_follows_position(position: Arrangement, effect: Arrangement, goal: [Sleeve]) {
  claim Place.of(position, goal).then(effect) == Place.of(position.then(effect), goal)
}

pub proof fn move_is_undone(place: Place, effect: Arrangement) {
  claim place.then(effect).then(effect.backwards()) == place
  claim place.then(effect.backwards()).then(effect) == place
}

pub proof fn home_is_done(position: Arrangement, goal: [Sleeve]) {
  claim (Place.of(position, goal) == Place.of(dressed(), goal))
    == every sleeve in goal { position.is_done(sleeve) }
}

// A move treats all the places with one seating alike, so they're kept together. There are ten
// million places, but only 40,320 seatings.
pub type Region { twists_in: Map<Seating, TwistSet> }

pub fn Region.of(only: Place) -> Region {
  claim every place: Place { result.has(place) == (place == only) }

  Region { twists_in: Map.of_pairs([(only.seating, TwistSet.of(only.twists))]) }
}

pub fn Region.has(self, place: Place) -> Bool {
  @twists_in.get(place.seating) is some(found) and found.has(place.twists)
}

// This is what it costs to move the region.
pub fn Region.seating_count(self) -> Int { @twists_in.size }

pub spec fn Region.is_apart_from(self, other: Region) -> Bool {
  every place: Place { not (@has(place) and other.has(place)) }
}

// Adds each place that the effect leads to from the source, but stops at one that's in the target.
pub fn Region.add_moved(edit self, source: Region, effect: Arrangement, target: Region) -> Place? {
  proved require @is_apart_from(target)
  claim if result is some(met) {
    target.has(met) and source.has(met.then(effect.backwards()))
  } else {
    @is_apart_from(target) and every place: Place {
      @has(place) == ((old self).has(place) or source.has(place.then(effect.backwards())))
    }
  }

  for from, patterns in source.twists_in {
    invariant @is_apart_from(target)
    invariant every place: Place {
      earlier = place.then(effect.backwards())
      @has(place)
        == ((old self).has(place) or source.has(earlier) and not _rest.has(earlier.seating))
    }

    seating = reseated(from, effect)
    moved = patterns.turned(turned_arms(seating, effect))
    prove every place: Place {
      earlier = place.then(effect.backwards())
      (earlier.seating == from) == (place.seating == seating)
        and if place.seating == seating { patterns.has(earlier.twists) == moved.has(place.twists) }
    } by {
      comes_from(place, from, effect)
    }

    if @add(seating, moved) and target.twists_in.get(seating)?.shared_with(moved) is some(shared) {
      return Place { seating, twists: shared }
    }
  }

  none
}

proof fn comes_from(place: Place, from: Seating, effect: Arrangement) {
  spec earlier = place.then(effect.backwards())
  claim (earlier.seating == from) == (place.seating == reseated(from, effect))
  claim earlier.twists == twists.turned(place.twists, turned_arms(place.seating, effect))
}

// Returns false if the region had them all already.
fn Region.add(edit self, seating: Seating, patterns: TwistSet) -> Bool {
  claim every place: Place {
    is_added = place.seating == seating and patterns.has(place.twists)
    @has(place) == ((old self).has(place) or is_added)
  }

  claim result or every place: Place { @has(place) == (old self).has(place) }

  edit known = @twists_in.get_or_insert(seating, TwistSet.empty())
  wider = known.union(patterns)
  has_grown = wider != known
  known = wider
  has_grown
}
