// A trick is any number of wriggles, treated as one move.
//
// Tricks made of tricks can be astronomically long, so only the combined effect is stored. The
// wriggles are spelled out for the proofs alone.
import ./arrangement { Arrangement, dressed }

pub type Trick {
  pub readonly effect: Arrangement,
  pub readonly wriggles: ProofOnly<List<Arrangement>>,
}
  claim @effect == performed(dressed(), @wriggles)

// Where the octopus ends up if it does the wriggles one at a time.
pub spec fn performed(start: Arrangement, wriggles: [Arrangement]) -> Arrangement {
  last = wriggles.last() else return start
  performed(start, wriggles[..wriggles.size - 1]).then(last)
}

// The same wriggles from last to first, each done backwards.
pub spec fn retraced(wriggles: [Arrangement]) -> [Arrangement] {
  last = wriggles.last() else return []
  [last.backwards()] + retraced(wriggles[..wriggles.size - 1])
}

pub spec fn repetitions(wriggles: [Arrangement], times: Int) -> [Arrangement] {
  if times <= 0 { [] } else { repetitions(wriggles, times - 1) + wriggles }
}

pub fn Trick.nothing() -> Trick {
  claim result.wriggles == []

  Trick { effect: dressed(), wriggles: proof_only([]) }
}

pub fn Trick.of_wriggle(wriggle: Arrangement) -> Trick {
  claim result.wriggles == [wriggle] and result.effect == wriggle

  Trick { effect: wriggle, wriggles: proof_only([wriggle]) }
}

pub fn Trick.then(self, next: Trick) -> Trick {
  claim result.wriggles == @wriggles + next.wriggles
  claim result.effect == @effect.then(next.effect)

  proof performed_in_two_parts(dressed(), @wriggles, next.wriggles)
  proof works_from_anywhere(@effect, next)
  Trick { effect: @effect.then(next.effect), wriggles: proof_only(@wriggles + next.wriggles) }
}

pub fn Trick.backwards(self) -> Trick {
  claim result.wriggles == retraced(@wriggles)
  claim result.effect == @effect.backwards()

  proof retracing_undoes(dressed(), @wriggles)
  proof performed_as_one(@effect, retraced(@wriggles))
  proof arrangement.only_backwards_undoes(@effect, performed(dressed(), retraced(@wriggles)))
  Trick { effect: @effect.backwards(), wriggles: proof_only(retraced(@wriggles)) }
}

// This works by doubling, so any count is quick.
pub fn Trick.repeated(self, times: Int) -> Trick {
  require times >= 0
  claim result.wriggles == repetitions(@wriggles, times)

  if times == 0 { return Trick.nothing() }
  half = @repeated(times / 2)
  proof repetitions_add_up(@wriggles, times / 2, times / 2)
  if times % 2 == 0 { half.then(half) } else { half.then(half).then(self) }
}

// From any position, a trick has precisely the effect of its wriggles performed in order.
pub proof fn works_from_anywhere(start: Arrangement, trick: Trick) {
  claim start.then(trick.effect) == performed(start, trick.wriggles)

  performed_as_one(start, trick.wriggles)
}

pub proof fn retracing_undoes(start: Arrangement, wriggles: [Arrangement]) {
  claim performed(performed(start, wriggles), retraced(wriggles)) == start

  if wriggles.last() is some(last) {
    earlier = wriggles[..wriggles.size - 1]
    retracing_undoes(start, earlier)
    performed_in_two_parts(performed(start, wriggles), [last.backwards()], retraced(earlier))
    arrangement.then_is_associative(performed(start, earlier), last, last.backwards())
    arrangement.dressed_changes_nothing(performed(start, earlier))
  }
}

pub proof fn performed_as_one(start: Arrangement, wriggles: [Arrangement]) {
  claim performed(start, wriggles) == start.then(performed(dressed(), wriggles))

  if wriggles.last() is some(last) {
    earlier = wriggles[..wriggles.size - 1]
    performed_as_one(start, earlier)
    arrangement.then_is_associative(start, performed(dressed(), earlier), last)
  }
}

pub proof fn performed_in_two_parts(
  start: Arrangement,
  first: [Arrangement],
  second: [Arrangement],
) {
  claim performed(start, first + second) == performed(performed(start, first), second)

  if second.size > 0 {
    performed_in_two_parts(start, first, second[..second.size - 1])
  }
}

pub proof fn repetitions_add_up(wriggles: [Arrangement], some_times: Int, more_times: Int) {
  require some_times >= 0 and more_times >= 0
  claim repetitions(wriggles, some_times + more_times)
    == repetitions(wriggles, some_times) + repetitions(wriggles, more_times)

  if more_times > 0 { repetitions_add_up(wriggles, some_times, more_times - 1) }
}

pub proof fn repeated_retracing_undoes(start: Arrangement, wriggles: [Arrangement], times: Int) {
  require times >= 0
  decreases times
  claim performed(
    performed(start, repetitions(wriggles, times)),
    repetitions(retraced(wriggles), times),
  ) == start

  if times > 0 {
    earlier = repetitions(wriggles, times - 1)
    back = retraced(wriggles)
    repeated_retracing_undoes(start, wriggles, times - 1)
    repetitions_add_up(back, 1, times - 1)
    prove repetitions(back, 1) == back
    performed_in_two_parts(
      performed(start, repetitions(wriggles, times)),
      back,
      repetitions(back, times - 1),
    )
    retracing_undoes(performed(start, earlier), wriggles)
  }
}
