import ./arrangement { cycle }

test "each wriggle has its own name, cycles several arms in one ring and turns cuffs" (seed: Int) {
  var rng = random.new(seed)
  hand = wriggles(edit rng)
  expect Set.of(hand.map(wriggle => wriggle.name)).size == hand.size
  for Wriggle { effect, .. } in hand {
    moved = effect.mismatched_sleeves()
    var ring = Set<Int>(), sleeve = moved[0]
    while not ring.has(sleeve) {
      ring.add(sleeve)
      sleeve = effect.sleeve_of[sleeve]
    }

    expect 3 <= moved.size <= 5 and ring.size == moved.size
    expect 1 <= effect.inside_out_sleeves().size <= 2
    expect effect.inside_out_sleeves().all(cuff => ring.has(cuff))
  }
}

test "every hand that's dealt is a good one" (seed: Int) {
  var rng = random.new(seed)
  hand = wriggles(edit rng).map(wriggle => wriggle.effect)
  rings = hand.map(effect => Set.of(effect.mismatched_sleeves()))
  expect hand.any(effect => effect.inside_out_sleeves().size == 1)
  expect rings.all(ring => rings.count(other => other == ring) == 1)
  expect rings.any(ring => rings.any(other => ring.intersection(other).size == 1))

  // An arm can go all round a ring, and on to any ring that touches it.
  var linked = copy rings[0]
  for _ in rings {
    for ring in rings {
      if linked.has_any(ring) { linked.add_all(ring) }
    }
  }

  expect linked.size == 8
}

test "every seed has a muddle" (seed: Int) {
  var rng = random.new(seed)
  known = Book.new(wriggles(edit rng))
  expect all_sleeves.all(sleeve => muddle(known, edit rng).effect.arm_in[sleeve] != sleeve)
}

test "seeds deal different hands, of both sizes" {
  hands = List.filled_by(50, seed => {
    var rng = random.new(seed)
    wriggles(edit rng)
  })

  expect Set.of(hands.map(hand => hand.size)) == Set.of([3, 4])
  expect hands.all(hand => hands.count(other => other == hand) == 1)
}

test "a dull hand is refused" {
  first = cycle([0, 1, 2], [1])
  second = cycle([2, 3, 4, 5], [3, 5])
  third = cycle([4, 6, 7], [6, 7])
  expect is_good_hand([first, second, third])
  expect not is_good_hand([first, cycle([3, 4, 5], [3]), third])
  expect not is_good_hand([cycle([0, 1, 2], [1, 2]), second, third])
  expect not is_good_hand([cycle([0, 1, 2, 3], [1]), second, cycle([4, 5, 6, 7], [6])])
  expect not is_good_hand([first, second, third, cycle([2, 1, 0], [0])])
}
