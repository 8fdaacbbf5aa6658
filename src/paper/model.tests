// The game with pencil and paper. It moves one wriggle at a time by the rules in the help, and
// calls none of the game's logic.

// The arm in each sleeve, from 1 to 8. It's negative if the sleeve is inside out.
pub type Row = List<Int>

pub type SleeveNumber = Int where 1 <= it <= 8

pub const properly_dressed: Row = [1, 2, 3, 4, 5, 6, 7, 8]

// What "moves arms 1>4>6>1, then turns cuff 4" says, as pairs of sleeves and a list of cuffs.
pub data Wriggle { hops: List<(Int, Int)>, cuffs: List<Int> }

pub data Step { wriggle: Wriggle, is_backwards: Bool }

pub data Turn { sequence: Text, before: Row }

pub data Paper {
  seed: Text,
  row: Row,
  turns: List<Turn> = [],
  steps_of: Map<Text, List<Step>> = Map(),
  tricks: Map<Text, Text> = Map(),  // How each was written, from the oldest.
  latest: Text? = none,
}

// Why a typed row isn't taken as a muddle.
pub type Slip = repeated_arm | arm_at_home | cuff_count | out_of_reach

pub fn after(start: Row, steps: [Step]) -> Row {
  var row = start
  for Step { wriggle, is_backwards } in steps {
    if is_backwards { turn(edit row, wriggle.cuffs) }
    before = copy row
    for (from, to) in wriggle.hops {
      if is_backwards { row[from - 1] = before[to - 1] } else { row[to - 1] = before[from - 1] }
    }

    if not is_backwards { turn(edit row, wriggle.cuffs) }
  }

  row
}

pub fn turn(edit row: Row, cuffs: [Int]) {
  for cuff in cuffs { row[cuff - 1] = -row[cuff - 1] }
}

pub fn done(row: Row) -> List<Int> { properly_dressed.filter(sleeve => row[sleeve - 1] == sleeve) }

// With no sleeve in particular, all of them have to be done.
pub fn Paper.is_done(self, wanted: SleeveNumber?) -> Bool {
  if wanted is some(sleeve) { done(@row).has(sleeve) } else { @row == properly_dressed }
}

pub fn name_in(word: Str) -> Str { word.trim_chars(ascii_set("0123456789'")) }

fn uses_name(sequence: Str, name: Str) -> Bool {
  sequence.words().any(word => name_in(word) == name)
}

pub fn Paper.spell(self, sequence: Str) -> List<Step> {
  var steps = List<Step>()
  for word in sequence.words() {
    name = name_in(word)
    var once = copy @steps_of[name]
    if word.ends_with("'") {
      once = once.reversed().map(step => Step { ..step, is_backwards: not step.is_backwards })
    }

    times = word.trim_prefix(name).trim_suffix("'").to_int() else 1
    for _ in 0..times { steps.extend(once) }
  }

  steps
}

pub fn Paper.play(edit self, sequence: Str) {
  @turns.push(Turn { sequence, before: @row })
  @row = after(@row, @spell(sequence))
  @latest = sequence
}

pub fn Paper.move_count(self) -> Int { @turns.sum(turn => turn.sequence.words().count()) }

// Returns the sequence that's taken back.
pub fn Paper.undo(edit self) -> Text? {
  turn = try @turns.pop()
  @row = turn.before
  turn.sequence
}

pub fn Paper.restart(edit self) {
  if @turns.first() is some(turn) { @row = turn.before }
  @turns.clear()
}

pub fn Paper.start_on(edit self, row: Row) {
  @row = row
  @turns.clear()
}

pub fn Paper.define(edit self, name: Str, sequence: Str) {
  @steps_of[name] = @spell(sequence)
  @tricks[name] = sequence
}

pub fn Paper.is_in_use(self, name: Str) -> Bool {
  @tricks.any((_, sequence) => uses_name(sequence, name))
}

pub fn Paper.forget(edit self, name: Str) {
  @steps_of.retain((known, _) => known != name)
  @tricks.retain((known, _) => known != name)
  if uses_name(@latest else "", name) { @latest = none }
}

pub fn Paper.slip_in(self, row: Row) -> Slip? {
  if row.map(arm => arm.abs()).sorted() != properly_dressed { return :repeated_arm }
  if properly_dressed.any(sleeve => row[sleeve - 1].abs() == sleeve) { return :arm_at_home }
  if row.count(arm => arm < 0) is not 2..=6 { return :cuff_count }

  // Doing a wriggle twice evens out both of its counts, so it's enough to try each once or never.
  var reached: List<Row> = [properly_dressed]
  for name, steps in @steps_of {
    if not @tricks.has(name) { reached += reached.map(from => after(from, steps)) }
  }

  if reached.any(other => odd_counts(other) == odd_counts(row)) { none } else { :out_of_reach }
}

// Whether dressing the octopus by hand takes an odd number of swaps, and of turns of a cuff.
fn odd_counts(row: Row) -> (Bool, Bool) {
  var arms = row.map(arm => arm.abs()), swaps = 0
  while properly_dressed.find_where(sleeve => arms[sleeve - 1] != sleeve) is some(at) {
    arms.swap(at, arms[at] - 1)
    swaps += 1
  }

  (swaps % 2 == 1, row.count(arm => arm < 0) % 2 == 1)
}

// The first two places in the row whose swap leaves no slip.
pub fn Paper.first_swap(self, row: Row) -> (Int, Int)? {
  for first in 0..8 {
    for second in first + 1..8 {
      swaps = ways_to_swap(row, first, second)
      if swaps.all(swapped => @slip_in(swapped) is none) { return (first, second) }
    }
  }

  none
}

// The marks may move with the arms, or stay in place.
pub fn ways_to_swap(row: Row, first: Int, second: Int) -> List<Row> {
  var moved = copy row
  moved.swap(first, second)
  [moved, List.filled_by(8, at => moved[at].abs() * row[at].sign())]
}
