// Deals the wriggles, and muddles the octopus with them.
import random { Rng }
import ./arrangement { Arrangement, all_sleeves, sleeve_count }
import ./book { Book, Wriggle, are_all_dealt }
import ./muddles { is_all_wrong }
import ./notation { Move }
import ./trick { Trick }

const wriggle_names: List<Text> = [
  "bob", "curl", "flop", "jig", "ooze", "plop", "squirm", "sway", "twirl", "waggle", "zip",
]

// Enough random moves to leave no easy way back.
const shortest_scramble = 60

pub fn wriggles(edit rng: Rng) -> List<Wriggle> {
  claim 3 <= result.size <= 4 and book.have_different_names(result)

  count = rng.between(3, 4)
  picked = rng.sample(wriggle_names, count)
  spec unsorted = picked
  names = picked.sorted()
  prove unsorted.all_distinct(name => name)

  // Sorting keeps the names different.
  proof permutation_distinct(unsorted, names, name => name)

  loop {
    hand =
      List.filled_by(count, at => Wriggle { name: names[at], effect: random_wriggle(edit rng) })
    prove every at in 0..count { hand[at].name == names[at] }
    if is_good_hand(hand.map(wriggle => wriggle.effect)) { return hand }
  }
}

// It turns only cuffs on its own ring, so that a player can see at a glance what it leaves alone.
fn random_wriggle(edit rng: Rng) -> Arrangement {
  ring_size = rng.between(3, 5)
  cuff_count = rng.between(1, 2)
  ring = rng.sample(all_sleeves, ring_size)
  arrangement.cycle(ring, rng.sample(ring, cuff_count))
}

// The advice on what to swap relies on these rules too, as parity.stet explains.
fn is_good_hand(hand: [Arrangement]) -> Bool {
  links_every_sleeve(hand)
    and hand.any(turns_one_cuff)
    and has_pair_sharing_one_sleeve(hand)
    and has_different_rings(hand)
}

// Any arm can be brought to any sleeve.
fn links_every_sleeve(hand: [Arrangement]) -> Bool {
  var reached = Set.of(all_sleeves[..1])
  for _ in 1..sleeve_count {
    for sleeve in reached.keys() {
      for wriggle in hand { reached.add(wriggle.sleeve_of[sleeve]) }
    }
  }

  reached.size == sleeve_count
}

// Repeating such a wriggle until its arms are back turns every cuff of its ring, and nothing else.
fn turns_one_cuff(wriggle: Arrangement) -> Bool { wriggle.inside_out_sleeves().size == 1 }

// For such a pair, "a b a' b'" moves just three arms, which gives a player somewhere to start.
fn has_pair_sharing_one_sleeve(hand: [Arrangement]) -> Bool {
  hand.any(
    a => hand.any(b => a.mismatched_sleeves().count(s => b.mismatched_sleeves().has(s)) == 1)
  )
}

fn has_different_rings(hand: [Arrangement]) -> Bool {
  Set.of(hand.map(wriggle => wriggle.mismatched_sleeves())).size == hand.size
}

// Scrambles a dressed octopus until the muddle is a proper one. A good hand always has one. Since
// it links every sleeve, some sequence moves every arm. If that leaves too few or too many sleeves
// inside out, the wriggle that turns one cuff can go on to turn three to five and move no arm.
pub fn muddle(known: Book, edit rng: Rng) -> Trick {
  require known.dealt.size > 0
  claim are_all_dealt(result.wriggles, known.dealt)
  claim is_all_wrong(result.effect)

  loop {
    length = rng.between(shortest_scramble, 2 * shortest_scramble)
    moves =
      List.filled_by(length, _ => Move { name: known.dealt[rng.below(known.dealt.size)].name })
    scramble = known.combine(moves) catch _ { panic("a book knows its own wriggles") }
    if muddles.is_proper(scramble.effect) { return scramble }
  }
}
