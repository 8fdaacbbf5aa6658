import ./arrangement { cycle }
import ./samples { effect_of, sample_book }

test "a hit brings the arm home, the right way out, and spoils nothing" {
  target = Target.of(cycle([0, 1, 2], [1]), 0)
  expect target.is_hit_by(each(cycle([1, 0], [0]), cycle([1, 0, 2], [0, 2])))
  expect not target.is_hit_by(cycle([0, 1, 2], [0]))
  expect not target.is_hit_by(cycle([1, 0], [1]))
  expect not target.is_hit_by(cycle([1, 0, 3], [0]))
  expect not target.is_hit_by(cycle([1, 0], [0, 3]))
}

test "a trick hits the moved target just when all three parts fix the sleeve" {
  known = sample_book()
  set_up = effect_of(known, each("jig", "sway' flop2", "flop jig sway3"))
  trick = effect_of(known, each("flop", "flop'", "flop3", "jig2"))
  position = set_up.then(effect_of(known, each("flop", "flop3"))).then(set_up.backwards())
  after = position.then(set_up).then(trick).then(set_up.backwards())
  for sleeve in all_sleeves {
    expect Target.of(position, sleeve).after(set_up).is_hit_by(trick)
      == (position.done_sleeves() + [sleeve]).all(promised => after.is_done(promised))
  }
}
