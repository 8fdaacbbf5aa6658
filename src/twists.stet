// Which arms are twisted, and sets of such patterns, in which an arm can be turned all at once.
import ./arrangement { per_sleeve }

// For each arm, whether its sleeve is inside out.
pub type Twists = [Bool; 8]

// Turning a twisted arm puts it right again.
pub fn turned(twists: Twists, turns: Twists) -> Twists {
  per_sleeve(arm => twists[arm] != turns[arm])
}

// There's a bit for each of the 256 patterns. Arms 0 to 5 choose the bit, and 6 and 7 the word.
pub type TwistSet { words: [u64; 4] }

type Bit = Int where 0 <= it < 64
type Word = Int where 0 <= it < 4

fn bit_of(twists: Twists) -> Bit {
  low = Int(twists[0]) + 2 * Int(twists[1]) + 4 * Int(twists[2])
  high = Int(twists[3]) + 2 * Int(twists[4]) + 4 * Int(twists[5])
  low + 8 * high
}

fn word_of(twists: Twists) -> Word { Int(twists[6]) + 2 * Int(twists[7]) }

fn pattern_at(word: Word, bit: Bit) -> Twists {
  claim word_of(result) == word and bit_of(result) == bit

  per_sleeve(arm => is_set(u64(64 * word + bit), arm))
}

fn is_set(bits: u64, bit: Bit) -> Bool { (bits >> bit) & 1 == 1 }

pub fn TwistSet.has(self, twists: Twists) -> Bool {
  is_set(@words[word_of(twists)], bit_of(twists))
}

pub fn TwistSet.empty() -> TwistSet {
  claim every twists: Twists { not result.has(twists) }

  TwistSet { words: [0; 4] }
}

pub fn TwistSet.of(only: Twists) -> TwistSet {
  claim every twists: Twists { result.has(twists) == (twists == only) }

  var words = [u64(0); 4]
  words[word_of(only)] = u64(1) << bit_of(only)
  TwistSet { words }
}

pub fn TwistSet.union(self, other: TwistSet) -> TwistSet {
  claim every twists: Twists { result.has(twists) == (@has(twists) or other.has(twists)) }

  TwistSet { words: per_word(word => @words[word] | other.words[word]) }
}

// Returns a pattern that's in both sets, if there is one.
pub fn TwistSet.shared_with(self, other: TwistSet) -> Twists? {
  claim if result is some(twists) {
    @has(twists) and other.has(twists)
  } else {
    every twists: Twists { not (@has(twists) and other.has(twists)) }
  }

  for word in 0..4 {
    if lowest_shared_bit(@words[word], other.words[word]) is some(bit) {
      return pattern_at(word, bit)
    }
  }

  none
}

fn lowest_shared_bit(one: u64, other: u64) -> Bit? {
  claim if result is some(bit) {
    is_set(one, bit) and is_set(other, bit)
  } else {
    every bit in 0..64 { not (is_set(one, bit) and is_set(other, bit)) }
  }

  Bit.of((one & other).trailing_zeros())
}

// Turns the same arms in every pattern.
pub fn TwistSet.turned(self, turns: Twists) -> TwistSet {
  claim every twists: Twists { result.has(twists) == @has(turned(twists, turns)) } by {
    turning_flips_bits(twists, turns)
  }

  TwistSet { words: per_word(word => reordered(@words[word ^ word_of(turns)], bit_of(turns))) }
}

proof fn turning_flips_bits(twists: Twists, turns: Twists) {
  claim bit_of(turned(twists, turns)) == bit_of(twists) ^ bit_of(turns)
  claim word_of(turned(twists, turns)) == word_of(twists) ^ word_of(turns)
}

inline fn per_word(bits: fn(Word) -> u64) -> [u64; 4] { [bits(0), bits(1), bits(2), bits(3)] }

// For each of arms 0 to 5, the bits of the patterns in which it isn't twisted.
const untwisted_bits: [u64; 6] = [
  0x5555_5555_5555_5555, 0x3333_3333_3333_3333, 0x0f0f_0f0f_0f0f_0f0f,
  0x00ff_00ff_00ff_00ff, 0x0000_ffff_0000_ffff, 0x0000_0000_ffff_ffff,
]

// For each arm that's turned, the patterns with its twist change places with those without.
inline fn reordered(before: u64, turns: Bit) -> u64 {
  claim every bit in 0..64 { is_set(result, bit) == is_set(before, bit ^ turns) } by bits

  var bits = before
  for arm in 0..6 {
    if not is_set(u64(turns), arm) { continue }
    untwisted = untwisted_bits[arm]
    gap = 1 << arm
    bits = ((bits & untwisted) <<% gap) | ((bits >> gap) & untwisted)
  }

  bits
}
