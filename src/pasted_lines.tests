// Whole conversations in text as a chat may have it.
import ./screen { shown }
import ./session { Session }

fn not_a_move(word: Str) -> Text {
  "\"{word}\" isn't a move. Write a name, then a count or ' if you like."
}

test "a muddle and moves can be pasted with other spaces, and a line of just those is blank" {
  var session = Session.new(7)
  expect shown(edit session, "muddle 2 #1# 4 3 6 #5# 8\u{a0}7") == "2 #1# 4 3 6 #5# 8 7"
  expect shown(edit session, "jig\u{a0}flop") == "#7# #2# #1# 3 #8# 4 #5# 6"
  expect session.respond("undo\u{a0}")[0] == "Took back jig flop."
  expect session.respond("\u{a0}\u{3000}").is_empty()
  expect shown(edit session, "\u{202f}muddle\u{2009}3\u{a0} #1# 5 2\u{3000}#8# 4 #6# 7\u{a0}")
    == "3 #1# 5 2 #8# 4 #6# 7"
}

test "commands and mistakes are read with other spaces, but a zero-width one is part of its word" {
  var session = Session.new(7)
  expect session.respond("name\u{a0}tuck\u{202f}=\u{202f}flop\u{a0}jig flop' jig'")
    .has("  tuck = flop jig flop' jig'")
  expect session.respond("aim\u{a0}tuck\u{2009}8")[0] == "To fix sleeve 8:"
  expect shown(edit session, "do\u{a0}") == "3 #4# 1 2 6 7 5 *8*"
  expect session.respond("jig\u{a0}nope")
    == [`The octopus doesn't know "nope". Type "look" or "help".`]
  expect session.respond("jig\u{200b}flop") == [not_a_move("jig\u{200b}flop")]
  expect session.respond("muddle 2 #1# 4 3 6 #5# 8\u{a0}7\u{a0}1")
    == [`Give all eight arms in order, as in "muddle 2 #1# 4 3 6 #5# 8 7".`]
  expect session.respond("undo")[0] == "Took back flop waggle' tuck waggle flop'."
}
