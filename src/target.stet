// What an effect has to do to fix one sleeve and keep those that are done.
//
// A set-up moves the target, and the trick then has to hit it. The put back undoes all that the
// set-up did to the done arms, so it doesn't matter which of them is where, or how it's twisted.
// That leaves at most 2,240 targets for a sleeve, where there are ten million positions.
import ./arrangement { Arrangement, Sleeve, all_sleeves, dressed, per_sleeve, sleeve_count }

// One arm has to go `from` a sleeve `to` another, or to the same one, and perhaps be turned.
pub type Target { from: Sleeve, to: Sleeve, needs_turning: Bool, is_kept: [Bool; 8] }

pub fn Target.of(position: Arrangement, sleeve: Sleeve) -> Target {
  from = position.sleeve_of[sleeve]
  Target {
    from,
    to: sleeve,
    needs_turning: position.is_inside_out[from],
    is_kept: per_sleeve(kept => position.is_done(kept)),
  }
}

pub fn Target.is_hit_by(self, effect: Arrangement) -> Bool {
  effect.sleeve_of[@from] == @to
    and effect.is_inside_out[@to] == @needs_turning
    and all_sleeves.all(sleeve => not @is_kept[sleeve] or effect.is_done(sleeve))
}

// What's left for a trick to do, between this set-up and its put back.
pub fn Target.after(self, set_up: Arrangement) -> Target {
  from = set_up.sleeve_of[@from]
  to = set_up.sleeve_of[@to]

  // The set-up may turn the arm as it arrives at `from`, and the put back as it leaves `to`.
  is_turned = set_up.is_inside_out[from] != set_up.is_inside_out[to]
  Target {
    from,
    to,
    needs_turning: @needs_turning != is_turned,
    is_kept: per_sleeve(sleeve => @is_kept[set_up.arm_in[sleeve]]),
  }
}

pub proof fn hit_fixes_and_keeps(before: Arrangement, sleeve: Sleeve, effect: Arrangement) {
  spec after = before.then(effect)
  claim Target.of(before, sleeve).is_hit_by(effect)
    == (after.is_done(sleeve) and every kept in all_sleeves {
      if before.is_done(kept) { after.is_done(kept) }
    })
}

pub proof fn set_up_moves_the_target(target: Target, set_up: Arrangement, trick: Arrangement) {
  claim target.after(set_up).is_hit_by(trick)
    == target.is_hit_by(set_up.then(trick).then(set_up.backwards()))

  // The three parts leave a sleeve alone just when the trick spares the one that its arm goes to.
  whole = set_up.then(trick).then(set_up.backwards())
  prove every sleeve in 0..sleeve_count {
    whole.is_done(sleeve) == trick.is_done(set_up.sleeve_of[sleeve])
  }

  prove every sleeve in 0..sleeve_count {
    target.is_kept[sleeve] == target.after(set_up).is_kept[set_up.sleeve_of[sleeve]]
  }

  // They bring the arm home, the right way out, just when the trick does its part.
  moved = target.after(set_up)
  prove (whole.sleeve_of[target.from] == target.to) == (trick.sleeve_of[moved.from] == moved.to)
  prove if trick.sleeve_of[moved.from] == moved.to {
    (whole.is_inside_out[target.to] == target.needs_turning)
      == (trick.is_inside_out[moved.to] == moved.needs_turning)
  }

  prove every sleeve in 0..sleeve_count {
    all_sleeves[set_up.sleeve_of[sleeve]] == set_up.sleeve_of[sleeve]
  }

  prove every sleeve in 0..sleeve_count {
    all_sleeves[set_up.arm_in[sleeve]] == set_up.arm_in[sleeve]
  }
}

pub proof fn moved_in_two_parts(target: Target, first: Arrangement, second: Arrangement) {
  claim target.after(first).after(second) == target.after(first.then(second))
}

pub proof fn doing_nothing_misses(position: Arrangement, sleeve: Sleeve, set_up: Arrangement) {
  require not position.is_done(sleeve)
  claim not Target.of(position, sleeve).after(set_up).is_hit_by(dressed())
}
