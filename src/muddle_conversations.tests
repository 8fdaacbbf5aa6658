// Whole conversations about `muddle ARMS`.
import ./screen { session_after, shown }
import ./session { Session }

const in_pairs = "muddle 2 #1# 4 3 6 #5# 8 7"

const bad_arms = `Give all eight arms in order, as in "muddle 2 #1# 4 3 6 #5# 8 7".`

const not_all_wrong =
  "A muddle has every arm in the wrong sleeve, and two to six sleeves inside out."

fn try_swapping(one: Int, other: Int) -> Text {
  "The octopus's wriggles can't undo that muddle. Try swapping arms {one} and {other}."
}

test "a typed muddle is played from, and restart goes back to it" {
  var session = Session.new(7)
  expect session.respond("muddle 3 #1# 5 2 #8# 4 #6# 7") == [
    `The octopus sneezes. Eight sleeves, all wrong.`,
    `                       .--------.`,
    `                      /  @    @  \`,
    `                      \   ~~~~   /`,
    `          .----.----.--'-.-oo-.-'--.----.----.`,
    `  sleeve |1|  |2|  |3|  |4|  |5|  |6|  |7|  |8|`,
    `  cuff   |_|  ###  |_|  |_|  ###  |_|  ###  |_|`,
    `  arm     3    1    5    2    8    4    6    7    0 of 8 done`,
    `         _)   _)   _)   _)    (_   (_   (_   (_`,
  ]
  expect shown(edit session, "jig flop'") == "#6# #8# #1# 2 7 5 4 #3#"
  expect shown(edit session, "zip2") == "#3# #4# #1# 2 6 5 *7* #8#"
  expect shown(edit session, "undo") == "#6# #8# #1# 2 7 5 4 #3#"
  expect shown(edit session, "restart") == "3 #1# 5 2 #8# 4 #6# 7"
}

test "a typed muddle leaves nothing to undo, and keeps the latest moves" {
  var session = session_after(7, ["flop jig"])
  expect shown(edit session, in_pairs) == "2 #1# 4 3 6 #5# 8 7"
  expect session.respond("undo") == ["There's nothing to undo."]
  expect shown(edit session, "do") == "#7# #8# #2# 3 #1# 4 #5# 6"
  expect shown(edit session, "restart") == "2 #1# 4 3 6 #5# 8 7"
}

test "a typed muddle keeps the tricks, counts moves afresh and can follow a win" {
  var session = session_after(7, ["name tuck = flop jig flop' jig'", "zip jig2"])
  expect shown(edit session, "muddle #5# #4# 8 #3# 6 7 #2# #1#") == "#5# #4# 8 #3# 6 7 #2# #1#"
  expect shown(edit session, "tuck") == "#2# 5 8 #3# 6 7 4 #1#"
  expect session.respond("flop waggle").has("Eight sleeves, all right! You did it in 3 moves.")
  expect shown(edit session, in_pairs) == "2 #1# 4 3 6 #5# 8 7"
}

test "a bare muddle gives the same ones, whatever is typed in between" {
  var session = Session.new(7), untouched = Session.new(7)
  _ = session.respond(in_pairs)
  expect shown(edit session, "muddle") == "#6# 5 4 #1# 3 #2# 8 7"
  expect shown(edit untouched, "muddle") == "#6# 5 4 #1# 3 #2# 8 7"
  expect session.respond("muddle 1 2") == [bad_arms]
  expect shown(edit session, "muddle #8# 1 2 #3# 4 5 #6# 7") == "#8# 1 2 #3# 4 5 #6# 7"
  expect session.respond("muddle") == untouched.respond("muddle")
  expect shown(edit session, "restart") == "2 #6# #4# #1# #3# 7 #8# 5"
}

test "as many as six sleeves, or as few as two, may be inside out" {
  var session = Session.new(2)
  expect shown(edit session, "MUDDLE  #8 1# #2# 3# #4 #5# 6   7") == "#8# #1# #2# #3# #4# #5# 6 7"
  expect shown(edit session, "muddle 2 3 4 5 6 7 8# #1") == "2 3 4 5 6 7 #8# #1#"
}

test "a muddle is refused for its first slip, and changes nothing" {
  var session = session_after(7, ["jig"])
  (arms, reason) = each(
    ("3", bad_arms),
    ("2 #1# 4 3 6 #5# 8", bad_arms),
    ("2 #1# 4 3 6 #5# 8 7 1", bad_arms),
    ("2 #2# 4 3 6 #5# 9 7", bad_arms),
    ("02 #1# 4 3 6 #5# 8 7", bad_arms),
    ("2 ##1 4 3 6 #5# 8 7", bad_arms),
    ("1 1 4 3 6 5 8 7", "Each arm goes in just one sleeve."),
    ("2 #1# #3# 5 6 4 8 7", not_all_wrong),
    ("2 #1# 4 3 6 5 8 7", not_all_wrong),
    ("2# 1# 4# 3# 6# 5# 8# 7", not_all_wrong),
  )
  expect session.respond("muddle {arms}") == [reason]
  expect shown(edit session, "do") == "2 #7# #5# #8# 6 #4# 1 #3#"
  expect session.respond("undo")[0] == "Took back jig."
  expect shown(edit session, each("undo", "restart")) == "2 #4# 1 #8# 6 7 5 #3#"
}

// Seed 12 deals only rings of three and five, and no sequence of those just swaps two arms.
test "a muddle that the wriggles can't undo is refused, once it has no other slip" {
  var session = session_after(12, ["waggle3"])
  var untouched = copy session
  expect session.respond("muddle 2 #3# 4 5 6 7 8 1") == [not_all_wrong]
  expect session.respond("muddle 2 #3# 4 5 6 #7# 8 1") == [try_swapping(2, 4)]
  expect session.respond("muddle 3 #2# 4 5 6 #7# 8 1") == [not_all_wrong]
  for next in ["look", "do", "undo", "restart", "muddle"] {
    expect session.respond(next) == untouched.respond(next)
  }

  expect shown(edit session, "muddle 4 #3# 2 5 6 #7# 8 1") == "4 #3# 2 5 6 #7# 8 1"
}

test "a refusal names the first swap that works, with its arms in the order typed" {
  (seed, typed, one, other, swapped) = each(
    (4, "#8# 1 2 #3# 4 5 #6# 7", 8, 2, "2 1 #8# #3# 4 5 #6# 7"),
    (4, "#8# 1 2 #3# 4 5 #6# 7", 8, 2, "#2# 1 8 #3# 4 5 #6# 7"),
    (4, "2 3 1 #5# 4 #7# 8 6", 2, 5, "#5# 3 1 2 4 #7# 8 6"),
    (4, "3 4 2 #5# 6 #7# 8 1", 3, 4, "4 3 2 #5# 6 #7# 8 1"),
    (1, "2 #1# 4 3 6 #5# 8 #7#", 2, 4, "4 #1# 2 3 6 #5# 8 #7#"),
  )
  var session = Session.new(seed)
  expect session.respond("muddle {typed}") == [try_swapping(one, other)]
  expect shown(edit session, "muddle {swapped}") == swapped
}
