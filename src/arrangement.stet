// Which arm is in each sleeve, and which sleeves are inside out.
//
// An arrangement also stands for an effect: that of any wriggles that would leave a properly
// dressed octopus arranged that way. So `position.then(effect)` makes a move, and
// `first.then(second)` combines two.

pub const sleeve_count = 8

// These count from 0, and the player sees them counted from 1. Arm n belongs in sleeve n.
pub type Sleeve = Int where 0 <= it < sleeve_count
pub type Arm = Sleeve

pub const all_sleeves: [Sleeve; 8] = [0, 1, 2, 3, 4, 5, 6, 7]

// Builds an array with an item for each sleeve, or for each arm.
pub fn per_sleeve<T: Plain>(item: fn(Sleeve) -> T) -> [T; 8] {
  claim every sleeve in 0..sleeve_count { identical(result[sleeve], item(sleeve)) }

  var items = [item(0); 8]
  for sleeve in 1..sleeve_count { items[sleeve] = item(sleeve) }
  items
}

pub type Arrangement {
  pub readonly arm_in: [Arm; 8],
  pub readonly sleeve_of: [Sleeve; 8],
  pub readonly is_inside_out: [Bool; 8],
}
  // Every sleeve holds exactly one arm, and every arm is in exactly one sleeve.
  claim every sleeve in 0..sleeve_count { @sleeve_of[@arm_in[sleeve]] == sleeve }
  claim every arm in 0..sleeve_count { @arm_in[@sleeve_of[arm]] == arm }

// Every arm is in its own sleeve, the right way out. As an effect, this changes nothing.
pub fn dressed() -> Arrangement {
  claim every sleeve in 0..sleeve_count { result.is_done(sleeve) }

  Arrangement { arm_in: all_sleeves, sleeve_of: all_sleeves, is_inside_out: [false; 8] }
}

// Returns none if an arm is in two sleeves, which leaves another in none.
pub fn Arrangement.of(arm_in: [Arm; 8], is_inside_out: [Bool; 8]) -> Arrangement? {
  claim (result is not none) == arm_in.all_distinct(arm => arm)
  claim if result is some(made) {
    made.arm_in == arm_in and made.is_inside_out == is_inside_out
  }

  if all_sleeves.any(sleeve => arm_in.find(arm_in[sleeve]) != sleeve) { return none }

  // Eight different arms are all the arms that there are.
  proof pigeonhole_in_range(arm_in, arm => arm, 0, sleeve_count)
  sleeve_of = per_sleeve(arm => Sleeve(arm_in.find(arm) else panic("every arm is in a sleeve")))
  Arrangement { arm_in, sleeve_of, is_inside_out }
}

// The effect that sends the arm in each sleeve of the ring to the next, and the last to the first,
// and then turns the cuffs.
pub fn cycle(ring: [Sleeve], cuffs: [Sleeve]) -> Arrangement {
  claim if ring.all_distinct(sleeve => sleeve) { result.sends_around(ring) }
  claim every sleeve in all_sleeves { ring.has(sleeve) or result.arm_in[sleeve] == sleeve }
  claim every sleeve in all_sleeves { result.is_inside_out[sleeve] == cuffs.has(sleeve) }

  var effect = dressed()
  for at in 1..ring.size {
    invariant if ring.all_distinct(sleeve => sleeve) { effect.sends_around(ring.first_items(at)) }
    invariant every sleeve in all_sleeves {
      ring.first_items(at).has(sleeve) or effect.arm_in[sleeve] == sleeve
    }

    effect = effect.then(exchange(ring[0], ring[at]))
  }

  Arrangement { ..effect, is_inside_out: per_sleeve(sleeve => cuffs.has(sleeve)) }
}

pub spec fn Arrangement.sends_around(self, ring: [Sleeve]) -> Bool {
  (every at in 1..ring.size { @sleeve_of[ring[at - 1]] == ring[at] })
    and if ring.last() is some(last) { @sleeve_of[last] == ring[0] }
}

pub fn exchange(one: Sleeve, other: Sleeve) -> Arrangement {
  var swapped = all_sleeves
  swapped.swap(one, other)
  Arrangement { arm_in: swapped, sleeve_of: swapped, is_inside_out: [false; 8] }
}

// An arm carries its twist along to its new sleeve, where the effect may turn it again.
pub fn Arrangement.then(self, effect: Arrangement) -> Arrangement {
  Arrangement {
    arm_in: per_sleeve(sleeve => @arm_in[effect.arm_in[sleeve]]),
    sleeve_of: per_sleeve(arm => effect.sleeve_of[@sleeve_of[arm]]),
    is_inside_out: per_sleeve(sleeve => {
      @is_inside_out[effect.arm_in[sleeve]] != effect.is_inside_out[sleeve]
    }),
  }
}

// The arms in two sleeves change places, and their twists either go with them or stay behind.
pub fn Arrangement.ways_to_swap(self, first: Sleeve, second: Sleeve) -> [Arrangement; 2] {
  claim every sleeve in 0..sleeve_count {
    from = if sleeve == first { second } else if sleeve == second { first } else { sleeve }
    result[0].arm_in[sleeve] == @arm_in[from]
      and result[1].arm_in[sleeve] == @arm_in[from]
      and result[0].is_inside_out[sleeve] == @is_inside_out[from]
      and result[1].is_inside_out[sleeve] == @is_inside_out[sleeve]
  }

  moved = @then(exchange(first, second))
  [moved, Arrangement { ..moved, is_inside_out: @is_inside_out }]
}

pub fn Arrangement.backwards(self) -> Arrangement {
  claim @then(result) == dressed() and result.then(self) == dressed()

  Arrangement {
    arm_in: @sleeve_of,
    sleeve_of: @arm_in,
    is_inside_out: per_sleeve(arm => @is_inside_out[@sleeve_of[arm]]),
  }
}

pub fn Arrangement.is_done(self, sleeve: Sleeve) -> Bool {
  claim result == (@sleeve_of[sleeve] == sleeve and not @is_inside_out[sleeve])

  @arm_in[sleeve] == sleeve and not @is_inside_out[sleeve]
}

pub fn Arrangement.done_sleeves(self) -> List<Sleeve> {
  all_sleeves.filter(sleeve => @is_done(sleeve))
}

// The sleeves that hold another sleeve's arm.
pub fn Arrangement.mismatched_sleeves(self) -> List<Sleeve> {
  all_sleeves.filter(sleeve => @arm_in[sleeve] != sleeve)
}

pub fn Arrangement.inside_out_sleeves(self) -> List<Sleeve> {
  all_sleeves.filter(sleeve => @is_inside_out[sleeve])
}

// The rule in the help, followed for one arm. Most other claims would hold even if `then` broke it.
pub proof fn arm_carries_its_twist(before: Arrangement, effect: Arrangement, arm: Arm) {
  spec after = before.then(effect)
  spec from = before.sleeve_of[arm]
  spec to = effect.sleeve_of[from]
  spec was_twisted = before.is_inside_out[from]
  claim after.arm_in[to] == arm
  claim after.is_inside_out[to]
    == if effect.is_inside_out[to] { not was_twisted } else { was_twisted }
}

// Combining two effects in advance is the same as performing one and then the other.
pub proof fn then_is_associative(a: Arrangement, b: Arrangement, c: Arrangement) {
  claim a.then(b).then(c) == a.then(b.then(c))
}

pub proof fn dressed_changes_nothing(a: Arrangement) {
  claim a.then(dressed()) == a and dressed().then(a) == a
}

pub proof fn only_backwards_undoes(a: Arrangement, b: Arrangement) {
  require a.then(b) == dressed()
  claim b == a.backwards()
}

pub proof fn backwards_reverses_the_order(a: Arrangement, b: Arrangement) {
  claim a.then(b).backwards() == b.backwards().then(a.backwards())
}
