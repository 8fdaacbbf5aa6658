// Whole conversations in text as a chat may have it.
import random
import ./command { Command }
import ./screen { shown }
import ./session { Session }

fn not_a_move(word: Str) -> Text {
  "\"{word}\" isn't a move. Write a name, then a count or ' if you like."
}

test "a muddle and moves can be pasted with other spaces, and a line of just those is blank" {
  var session = Session.new(7)
  expect shown(edit session, "muddle 2 #1# 4 3 6 #5# 8\u{a0}7") == "2 #1# 4 3 6 #5# 8 7"
  expect shown(edit session, "jig\u{a0}flop") == "#7# #2# #1# 3 #8# 4 #5# 6"
  expect session.respond("undo\u{a0}")[0] == "Took back jig flop."
  expect session.respond("\u{a0}\u{3000}").is_empty()
  expect shown(edit session, "\u{202f}muddle\u{2009}3\u{a0} #1# 5 2\u{3000}#8# 4 #6# 7\u{a0}")
    == "3 #1# 5 2 #8# 4 #6# 7"
}

test "commands and mistakes are read with other spaces, but a zero-width one is part of its word" {
  var session = Session.new(7)
  expect session.respond("name\u{a0}tuck\u{202f}=\u{202f}flop\u{a0}jig flop' jig'")
    .has("  tuck = flop jig flop' jig'")
  expect session.respond("aim\u{a0}tuck\u{2009}8")[0] == "To fix sleeve 8:"
  expect shown(edit session, "do\u{a0}") == "3 #4# 1 2 6 7 5 *8*"
  expect session.respond("jig\u{a0}nope")
    == [`The octopus doesn't know "nope". Type "look" or "help".`]
  expect session.respond("jig\u{200b}flop") == [not_a_move("jig\u{200b}flop")]
  expect session.respond("muddle 2 #1# 4 3 6 #5# 8\u{a0}7\u{a0}1")
    == [`Give all eight arms in order, as in "muddle 2 #1# 4 3 6 #5# 8 7".`]
  expect session.respond("undo")[0] == "Took back flop waggle' tuck waggle flop'."
}

test "an opening quote means backwards, and is printed back straight" {
  var session = Session.new(7)
  expect session.respond("try jig‘")[0] == "It moves arms 2>7>6>3>2, then turns cuff 7."
  expect shown(edit session, "jig‘2 flop2‘") == "#6# #3# 5 #8# #2# 4 #1# 7"
  expect session.respond("undo")[0] == "Took back jig2' flop2'."
  expect session.respond("name tuck = flop jig flop‘ jig’").has("  tuck = flop jig flop' jig'")
  expect session.respond("jig‘’") == [not_a_move("jig''")]
  expect session.respond("name a‘ = jig")
    == [`"a'" can't name a trick. Use a to z and hyphens, and not a command.`]
  expect session.respond("jig´") == [not_a_move("jig´")]
}

// Unicode's White_Space property, written out so that it doesn't depend on the library's list.
const white_space = "\t\n\u{b}\u{c}\r \u{85}\u{a0}\u{1680}\u{2000}\u{2001}\u{2002}\u{2003}\u{2004}"
  + "\u{2005}\u{2006}\u{2007}\u{2008}\u{2009}\u{200a}\u{2028}\u{2029}\u{202f}\u{205f}\u{3000}"

const backwards_marks: List<Char> = ['\'', '’', '‘']

// Every command, and every kind of mistake in reading one, for seed 7.
const plain_lines: List<Text> = [
  "",
  "jig flop'",
  "zip'2 waggle3'",
  "try flop jig flop' jig'",
  "do",
  "do jig'",
  "name tuck = jig zip'",
  "name fold",
  "tuck' fold",
  "forget tuck",
  "teach 2",
  "aim tuck 8",
  "look",
  "undo",
  "restart",
  "muddle",
  "muddle 2 #1# 4 3 6 #5# 8 7",
  "help",
  "quit",
  "jig''",
  "' jig",
  "jig hop'",
  "name a' = jig",
  "aim jig'",
  "teach 9",
  "undo 3",
  "muddle 2 1",
  "muddle 1 1 4 3 6 5 8 7",
]

// Puts one to three of any white space in place of each space, and up to two at each end. Each mark
// for backwards becomes any of the three.
fn pasted(line: Str, edit rng: random.Rng) -> Text {
  var text = random_gap(0, edit rng)
  for char in line.chars {
    match char {
      ' ' => text += random_gap(1, edit rng)
      '\'' => text.push_char(backwards_marks[rng.below(backwards_marks.size)])
      else => text.push_char(char)
    }
  }

  text + random_gap(0, edit rng)
}

fn random_gap(shortest: Int, edit rng: random.Rng) -> Text {
  size = rng.between(shortest, shortest + 2)
  rng.sample(white_space.char_list(), size).map(space => "{space}").join("")
}

test "a line gets the same reply and has the same effect, however it's pasted" (seed: Int) {
  var session = Session.new(7), plain = copy session
  var lines = copy plain_lines, rng = random.new(seed)
  rng.shuffle(edit lines)
  for line in lines {
    expect session.respond(pasted(line, edit rng)) == plain.respond(line)
    expect session.respond("look") == plain.respond("look") and session.is_over == plain.is_over
  }
}

test "of the first 65,536 characters, just white space separates words" {
  for code in 0..=0xffff {
    char = Char.of(u32(code)) else continue
    asked = command.parse("teach{char}2") catch _ { none }
    expect (asked == Command.teach(1)) == white_space.contains("{char}")
  }
}

test "of the first 65,536 characters, just the three marks mean backwards" {
  backwards = command.parse("jig'")
  for code in 0..=0xffff {
    char = Char.of(u32(code)) else continue
    asked = command.parse("jig{char}") catch _ { none }
    expect (asked == backwards) == backwards_marks.has(char)
  }
}
