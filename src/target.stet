// What an effect has to do to fix one sleeve and keep those that are done.
//
// A set-up moves the target, and the trick then has to hit it. The put back undoes all that the
// set-up did to the done arms, so it doesn't matter which of them is where, or how it's twisted.
// That leaves at most 2,240 targets for a sleeve, where there are ten million positions.
import ./arrangement { Arrangement, Sleeve, all_sleeves, per_sleeve }

// One arm has to go `from` a sleeve `to` another, or to the same one, and perhaps be turned.
pub type Target { from: Sleeve, to: Sleeve, needs_turning: Bool, is_kept: [Bool; 8] }

pub fn Target.of(position: Arrangement, sleeve: Sleeve) -> Target {
  from = position.sleeve_of[sleeve]
  Target {
    from,
    to: sleeve,
    needs_turning: position.is_inside_out[from],
    is_kept: per_sleeve(kept => position.is_done(kept)),
  }
}

pub fn Target.is_hit_by(self, effect: Arrangement) -> Bool {
  effect.sleeve_of[@from] == @to
    and effect.is_inside_out[@to] == @needs_turning
    and all_sleeves.all(sleeve => not @is_kept[sleeve] or effect.is_done(sleeve))
}

// What's left for a trick to do, between this set-up and its put back.
pub fn Target.after(self, set_up: Arrangement) -> Target {
  from = set_up.sleeve_of[@from]
  to = set_up.sleeve_of[@to]

  // The set-up may turn the arm as it arrives at `from`, and the put back as it leaves `to`.
  is_turned = set_up.is_inside_out[from] != set_up.is_inside_out[to]
  Target {
    from,
    to,
    needs_turning: @needs_turning != is_turned,
    is_kept: per_sleeve(sleeve => @is_kept[set_up.arm_in[sleeve]]),
  }
}
