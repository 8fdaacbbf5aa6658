// Why wriggles with even counts never make a position with an odd one.
part of parity

proof fn stays_even(tally: Tally, dealt: [Wriggle], wriggles: [Arrangement]) {
  require are_all_dealt(wriggles, dealt)
  claim if every wriggle in dealt { not tally.is_odd(wriggle.effect) } {
    not tally.is_odd(performed(dressed(), wriggles))
  }

  prove not tally.is_odd(dressed())

  if wriggles.last() is some(last) {
    earlier = wriggles[..wriggles.size - 1]
    stays_even(tally, dealt, earlier)

    // A wriggle and its reverse are both odd or both even.
    prove every wriggle in dealt {
      tally.is_odd(wriggle.effect.backwards()) == tally.is_odd(wriggle.effect)
    } by {
      // Together they change nothing.
      parities_add(tally, wriggle.effect, wriggle.effect.backwards())
    }

    parities_add(tally, performed(dressed(), earlier), last)
  }
}

// An effect that moves any arms is one with a crossing fewer, and then a swap of two neighbors.
proof fn parities_add(tally: Tally, first: Arrangement, second: Arrangement) {
  decreases crossing_count(second.arm_in)
  claim tally.is_odd(first.then(second)) == (tally.is_odd(first) != tally.is_odd(second))

  if all_sleeves.first_where(low => low < 7 and second.arm_in[low] > second.arm_in[low + 1])
      is some(low) {
    swap = exchange(low, low + 1)
    simpler = second.then(swap)
    swap_moves_one_crossing(second, low)
    parities_add(tally, first, simpler)
    swap_is_undone(second, low)
    arrangement.then_is_associative(first, simpler, swap)
    swap_changes_parity(tally, simpler, low)
    swap_changes_parity(tally, first.then(simpler), low)
  } else {
    // No neighbors cross, so no arm has moved.
    prove second.arm_in == all_sleeves
    turns_add(tally, first, second)
  }
}

proof fn swap_moves_one_crossing(position: Arrangement, low: Sleeve) {
  require low < 7
  claim crossing_count(position.then(exchange(low, low + 1)).arm_in)
    == crossing_count(position.arm_in)
      + if position.arm_in[low] > position.arm_in[low + 1] { -1 } else { 1 }
}

proof fn swap_is_undone(position: Arrangement, low: Sleeve) {
  require low < 7
  claim position.then(exchange(low, low + 1)).then(exchange(low, low + 1)) == position
}

proof fn swap_changes_parity(tally: Tally, position: Arrangement, low: Sleeve) {
  require low < 7

  spec swapped = position.then(exchange(low, low + 1))
  claim tally.is_odd(swapped) != tally.is_odd(position)

  swap_moves_one_crossing(position, low)
  prove cuff_count(swapped.is_inside_out) == cuff_count(position.is_inside_out)
}

proof fn turns_add(tally: Tally, position: Arrangement, turns: Arrangement) {
  require turns.arm_in == all_sleeves
  claim tally.is_odd(position.then(turns)) == (tally.is_odd(position) != tally.is_odd(turns))

  prove position.then(turns).arm_in == position.arm_in
  prove crossing_count(turns.arm_in) == 0

  cuffs_add(position.is_inside_out, turns.is_inside_out, position.then(turns).is_inside_out)
}

proof fn cuffs_add(before: [Bool], turns: [Bool], after: [Bool]) {
  require before.size == turns.size == after.size and after.size <= 8
  require every sleeve in 0..after.size { after[sleeve] == (before[sleeve] != turns[sleeve]) }
  claim cuff_count(after) % 2 == (cuff_count(before) + cuff_count(turns)) % 2

  last = after.size - 1
  if last >= 0 { cuffs_add(before[..last], turns[..last], after[..last]) }
}
