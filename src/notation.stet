// How a sequence is written, as in "flop jig' tuck3".

pub type Times = Int where it >= 1

// One wriggle or named trick, perhaps backwards or several times over.
pub data Move { name: Text, times: Times = 1, is_backwards: Bool = false }

pub data BadMove { word: Text }

// Names have no digits, so that a count can follow one directly.
pub fn is_name(word: Str) -> Bool {
  word.get(0) is some(first) and first.is_letter() and name_size(word) == word.size
}

const name_bytes = ascii_set_where(byte => byte is 'a'..='z' | '-')

fn name_size(word: Str) -> Int { word.skip(0, name_bytes) }

// Each word is one move.
pub fn parse(words: [Str]) -> List<Move> {
  var moves = List<Move>()
  for word in words { moves.push(parse_move(word) else fail BadMove { word }) }
  moves
}

// The mark for backwards may come before the count or after it.
fn parse_move(word: Str) -> Move? {
  name = word[..name_size(word)]
  if not is_name(name) { return none }
  suffix = word[name.size..]
  marked_count = suffix.strip_prefix("'") else suffix.strip_suffix("'")
  count = marked_count else suffix
  times = if count.is_empty() { 1 } else { try count.parse_digits(10) }
  Move { name, times: try Times.of(times), is_backwards: marked_count is not none }
}

pub fn Move.written(self) -> Text {
  count = if @times == 1 { "" } else { "{@times}" }
  mark = if @is_backwards { "'" } else { "" }
  "{@name}{count}{mark}"
}

pub fn written(moves: [Move]) -> Text { moves.map(move => move.written()).join(" ") }
