// What counts as a muddle, and whether the dealt wriggles allow one that the player types.
import ./arrangement { Arm, Arrangement, Sleeve, sleeve_count }
import ./book { Wriggle, are_all_dealt }
import ./reach
import ./trick { Trick }

pub type MuddleError =
  | not_all_wrong
  | out_of_reach(one: Arm, other: Arm)  // With these two swapped, it would be taken.

pub spec fn is_all_wrong(position: Arrangement) -> Bool {
  (every sleeve in 0..sleeve_count { position.arm_in[sleeve] != sleeve })
    and 2 <= position.is_inside_out.count(is_turned => is_turned) <= 6
}

pub spec fn is_allowed(dealt: [Wriggle], typed: Arrangement) -> Bool {
  is_all_wrong(typed) and reach.can_reach(dealt, typed)
}

spec fn swap_works(dealt: [Wriggle], typed: Arrangement, first: Sleeve, second: Sleeve) -> Bool {
  every swapped in typed.ways_to_swap(first, second) { is_allowed(dealt, swapped) }
}

// The arms are in the order typed, their swap works, and that of no earlier pair of sleeves does.
pub spec fn is_first_swap(dealt: [Wriggle], typed: Arrangement, one: Arm, other: Arm) -> Bool {
  first = typed.sleeve_of[one]
  second = typed.sleeve_of[other]
  first < second and swap_works(dealt, typed, first, second) and every low in 0..=first {
    every high in low + 1..sleeve_count {
      if low < first or high < second { not swap_works(dealt, typed, low, high) }
    }
  }
}

pub fn is_proper(position: Arrangement) -> Bool {
  claim result == is_all_wrong(position)

  position.mismatched_sleeves().size == sleeve_count
    and 2 <= position.inside_out_sleeves().size <= 6
}

// The wriggles that get a dressed octopus into the muddle.
pub fn way_to(dealt: [Wriggle], typed: Arrangement) -> Trick {
  claim succeeds == is_allowed(dealt, typed)
  claim if succeeds {
    are_all_dealt(result.wriggles, dealt) and result.effect == typed
  }

  claim if fails :out_of_reach(one, other) { is_first_swap(dealt, typed, one, other) }
  claim if fails :not_all_wrong { not is_all_wrong(typed) }

  if not is_proper(typed) { fail MuddleError.not_all_wrong }
  reach.way_to(dealt, typed) else {
    (one, other) =
      arms_to_swap(dealt, typed) else panic("every hand can reach some swap of a muddle")
    fail MuddleError.out_of_reach(one, other)
  }
}

// For a dealt hand there's always an answer, though that isn't proved:
// - The hand misses a muddle only because one tally is odd, as parity.stet explains.
// - A swap changes the number of crossings by an odd amount, and keeps the number of sleeves that
//   are inside out. So every swap evens the tally, and is in reach.
// - Of the first sleeve's seven swaps, only two can put an arm in its own sleeve: the one with its
//   arm's own sleeve, and the one with the sleeve that holds its own arm.
// So only the first swap that leaves every arm in the wrong sleeve costs any searching.
fn arms_to_swap(dealt: [Wriggle], typed: Arrangement) -> (Arm, Arm)? {
  claim if result is some((one, other)) { is_first_swap(dealt, typed, one, other) }

  for first in 0..sleeve_count {
    for second in first + 1..sleeve_count {
      if typed.ways_to_swap(first, second).all(swapped => would_take(dealt, swapped)) {
        return (typed.arm_in[first], typed.arm_in[second])
      }
    }
  }

  none
}

fn would_take(dealt: [Wriggle], typed: Arrangement) -> Bool {
  claim result == is_allowed(dealt, typed)

  is_proper(typed) and reach.way_to(dealt, typed) is not none
}
