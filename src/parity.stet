// A quick way to tell that a position is out of reach. A search would have to visit millions of
// positions to be sure.
part parity_proofs

import ./arrangement { Arm, Arrangement, Sleeve, all_sleeves, dressed, exchange }
import ./book { Wriggle, are_all_dealt }
import ./trick { Trick, performed }

// Something to count in an arrangement. Two effects with even counts make another.
//
// These two rule out all that a dealt hand misses. That's only tested, and it follows from
// deal.is_good_hand:
// - Two wriggles that share one sleeve make a trick that moves just three arms. The rings link
//   every sleeve, and are too small to exchange two halves of the cardigan, so set-ups and repeats
//   of that trick give every order of the arms with an even number of crossings.
// - Repeating a wriggle that turns one cuff turns just the cuffs of its ring. Set up on two groups
//   of sleeves that differ by one, that turns any two cuffs.
// So all that matters is whether the crossings and the cuffs are odd. Cuffs alone would be a third
// tally, but that same wriggle makes them odd. It's odd in one of these two as well, so at most one
// applies to a hand, which then reaches half of all positions.
type Tally = crossings | crossings_and_cuffs

// The position's count is odd, where every wriggle's is even.
pub fn rules_out(dealt: [Wriggle], position: Arrangement) -> Bool {
  claim every way: Trick {
    if result and are_all_dealt(way.wriggles, dealt) { way.effect != position }
  } by {
    stays_even(:crossings, dealt, way.wriggles)
    stays_even(:crossings_and_cuffs, dealt, way.wriggles)
  }

  Tally.all.any(tally => {
    tally.is_odd(position) and dealt.all(wriggle => not tally.is_odd(wriggle.effect))
  })
}

fn Tally.is_odd(self, position: Arrangement) -> Bool {
  cuffs = match self {
    :crossings => 0
    :crossings_and_cuffs => cuff_count(position.is_inside_out)
  }

  (crossing_count(position.arm_in) + cuffs) % 2 == 1
}

// Two arms cross if the higher one is in the lower sleeve.
fn crossing_count(arm_in: [Arm; 8]) -> Int {
  all_sleeves.sum(high => all_sleeves.count(low => low < high and arm_in[low] > arm_in[high]))
}

fn cuff_count(is_inside_out: [Bool]) -> Int { is_inside_out.count(is_turned => is_turned) }
