// Puts into words what an effect does.
import ./arrangement { Arrangement, Sleeve, all_sleeves, dressed }

// The number by which the player knows a sleeve, or its arm.
pub fn label(sleeve: Sleeve) -> Text { "{sleeve + 1}" }

// Such as "sleeve 3" or "sleeves 1, 2 and 5".
pub fn listed(noun: Str, sleeves: [Sleeve]) -> Text {
  require sleeves.size > 0

  last = label(sleeves[sleeves.size - 1])
  if sleeves.size == 1 { return "{noun} {last}" }
  "{noun}s {sleeves[..sleeves.size - 1].map(sleeve => label(sleeve)).join(", ")} and {last}"
}

// Such as "moves arms 1>4>6>1 and 2>3>2, then turns cuff 4".
pub fn in_brief(effect: Arrangement) -> Text {
  arms = rings(effect).map(ring => (ring + [ring[0]]).map(sleeve => label(sleeve)).join(">"))
  cuffs = effect.inside_out_sleeves()
  match (arms.is_empty(), cuffs.is_empty()) {
    (true, true) => "changes nothing"
    (true, false) => "moves no arms, and turns {listed("cuff", cuffs)}"
    (false, true) => "moves arms {arms.join(" and ")}, and turns no cuffs"
    (false, false) => "moves arms {arms.join(" and ")}, then turns {listed("cuff", cuffs)}"
  }
}

// The rings of sleeves that arms travel around, each starting from its lowest.
fn rings(effect: Arrangement) -> List<List<Sleeve>> {
  claim every ring in result { ring.size >= 2 and effect.sends_around(ring) }
  claim every sleeve in all_sleeves {
    effect.arm_in[sleeve] == sleeve or any ring in result { ring.has(sleeve) }
  }

  var found = List<List<Sleeve>>()
  moved = effect.mismatched_sleeves()
  for at, start in moved {
    invariant every sleeve in moved[..at] {
      any ring in found { ring.has(sleeve) }
    }

    if found.any(ring => ring.has(start)) { continue }
    var ring: List<Sleeve> = [start], next = effect.sleeve_of[start]
    while next != start {
      invariant ring.size >= 1 and ring[0] == start

      ring.push(next)
      next = effect.sleeve_of[next]
    }

    found.push(ring)
  }

  found
}

// A sentence to a line, of which the last says what the effect would do to this position.
pub fn in_full(effect: Arrangement, position: Arrangement) -> List<Text> {
  var lines: List<Text> = ["It {in_brief(effect)}."]
  if effect == dressed() { return lines }
  untouched = effect.done_sleeves()
  if not untouched.is_empty() { lines.push("It leaves {listed("sleeve", untouched)} alone.") }
  lines.append(on_repeating(effect))
  lines.push("From here it would {outcome(position, position.then(effect))}.")
  lines
}

// Repeating a clumsy sequence often leaves a neat one, which is worth pointing out.
fn on_repeating(effect: Arrangement) -> List<Text> {
  var times = 1, repeated = effect, neatest = effect, neatest_times = 1
  while repeated != dressed() {
    if repeated.done_sleeves().size > neatest.done_sleeves().size {
      neatest = repeated
      neatest_times = times
    }

    repeated = repeated.then(effect)
    times += 1
  }

  full_circle = "Done {times} times, it changes nothing."
  if neatest_times == 1 { return [full_circle] }
  ["Done {neatest_times} times, it {in_brief(neatest)}.", full_circle]
}

fn outcome(before: Arrangement, after: Arrangement) -> Text {
  fixed = newly_done(before, after)
  spoiled = newly_done(after, before)
  match (fixed.is_empty(), spoiled.is_empty()) {
    (true, true) => "neither fix nor spoil a sleeve"
    (true, false) => "spoil {listed("sleeve", spoiled)}"
    (false, true) => "fix {listed("sleeve", fixed)}"
    (false, false) => "fix {listed("sleeve", fixed)}, but spoil {listed("sleeve", spoiled)}"
  }
}

pub fn newly_done(before: Arrangement, after: Arrangement) -> List<Sleeve> {
  all_sleeves.filter(sleeve => after.is_done(sleeve) and not before.is_done(sleeve))
}
