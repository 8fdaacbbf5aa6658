// Most of these play seed 7, whose opening screen is in main.tests.
import ./screen { reply, session_after, solution_of_seed_7 }

const no_latest = "There are no moves to go by yet. Try some first."

test "a move shows the sleeves, and undo takes it back" {
  var session = Session.new(7)
  expect session.respond("jig") == [
    "  sleeve |1|  |2|  |3|  |4|  |5|  |6|  |7|  |8|",
    "  cuff   |_|  ###  ###  ###  |_|  |_|  |_|  ###",
    "  arm     2    5    4    8    6    1   *7*   3    1 of 8 done",
  ]
  expect session.respond("undo")[0] == "Took back jig."
  expect session.respond("look") == Session.new(7).respond("look")
  expect reply(edit session, "undo") == "There's nothing to undo."
}

test "restart returns to the same muddle, and muddle makes a new one" {
  start = Session.new(7).respond("look")
  var session = session_after(7, ["jig", "zip2", "restart"])
  expect session.respond("look") == start
  _ = session.respond("muddle")
  expect session.respond("look") != start
}

test "dressing the octopus wins" {
  var session = Session.new(7)
  expect reply(edit session, solution_of_seed_7)
    .contains("Eight sleeves, all right! You did it in 9 moves.")
  expect not reply(edit session, "jig jig'").contains("all right")
}

test "a refused line says why, and none of it is played" {
  var session = Session.new(7)
  expect reply(edit session, "jig hop") == `The octopus doesn't know "hop". Type "look" or "help".`
  expect reply(edit session, "jig 2\u{1b}")
    == "\"2\u{fffd}\" isn't a move. Write a name, then a count or ' if you like."
  expect reply(edit session, "undo 3") == `Write that as "undo".`
  expect session.respond("look") == Session.new(7).respond("look")
}

test "each kind of mistake has its reason, and leaves the game and the latest moves alone" {
  var session = session_after(7, ["name tuck = jig", "name fold = tuck2", "jig", "try fold zip"])
  var untouched = copy session
  (line, reason) = each(
    ("try jig hop", `The octopus doesn't know "hop". Type "look" or "help".`),
    ("name tuck = zip", `The octopus already knows "tuck". Choose another name.`),
    ("name jig", `The octopus already knows "jig". Choose another name.`),
    ("name do", `"do" can't name a trick. Use a to z and hyphens, and not a command.`),
    ("forget zip", `"zip" is a wriggle, and an octopus never forgets those.`),
    ("forget tuck", `"tuck" is part of "fold", so forget that first.`),
    ("teach 7", "Sleeve 7 is already done."),
    ("teach 9", "The sleeves are numbered from 1 to 8."),
    ("aim tuck'", `Write that as "aim [NAME] [SLEEVE]".`),
    ("aim undo", `The octopus doesn't know "undo". Type "look" or "help".`),
    ("aim tuck 7", "Sleeve 7 is already done."),
    ("quit now", `Write that as "quit".`),
  )
  expect reply(edit session, line) == reason and not session.is_over
  for next in ["look", "do", "undo", "undo", "undo"] {
    expect session.respond(next) == untouched.respond(next)
  }
}

test "try describes moves without doing them, and do then does them" {
  var session = Session.new(7)
  expect session.respond("try jig4 jig") == [
    "It moves arms 2>3>6>7>2, then turns cuffs 3, 6 and 7.",
    "It leaves sleeves 1, 4, 5 and 8 alone.",
    "Done 8 times, it changes nothing.",
    "From here it would neither fix nor spoil a sleeve.",
  ]
  expect session.respond("look") == Session.new(7).respond("look")
  expect session.respond("do") == Session.new(7).respond("jig5")
}

test "a named trick is listed, counts as one move and outlasts the muddle" {
  var session = session_after(7, ["name dress = {solution_of_seed_7}"])
  expect reply(edit session, "dress").contains("You did it in 1 move.")
  _ = session.respond("muddle")
  expect reply(edit session, "look").contains("Your tricks:\n  dress = {solution_of_seed_7}\n")
}

test "look gives the seed straight after the last wriggle or trick, whatever muddles have come" {
  var session = Session.new(7)
  expect reply(edit session, "look").ends_with("1>2>5>8>7>1, then turns cuff 2\nThis is seed 7.")
  lines = ["name tuck = flop jig flop' jig'", "muddle", "muddle 2 #1# 4 3 6 #5# 8 7", "tuck"]
  session = session_after(7, lines)
  expect reply(edit session, "look").ends_with("1>2>7>1, then turns cuffs 2 and 7\nThis is seed 7.")
}

test "a bare name takes the latest moves" {
  var session = Session.new(7)
  expect reply(edit session, each("name tuck", "do")) == no_latest
  _ = session.respond(each("jig4", "try jig4"))
  _ = session.respond("try hop")
  expect session.respond("name tuck") == [
    "The octopus has learned a trick.",
    "  tuck = jig4",
    "         moves no arms, and turns cuffs 2, 3, 6 and 7",
  ]
}

test "the latest moves don't outlive a trick that they use" {
  var session = session_after(7, ["name tuck = jig", "try tuck", "forget tuck", "name tuck = zip"])
  expect reply(edit session, "do") == no_latest
}

test "a lesson gives its promise and follows the arms, and do then does it" {
  var session = session_after(12, ["waggle3"])
  expect session.respond(each("teach", "teach 3")) == [
    "To fix sleeve 3 and keep sleeve 4:",
    "  zip2 waggle2'",
    "It moves arms 1>2>3>5>8>1, then turns cuffs 1 and 3.",
    "Watch where it takes the arms that matter:",
    "  sleeve   |1|  |2|  |3|  |4|  |5|  |6|  |7|  |8|",
    "  now       .   #3#   .   *4*   .    .    .    .",
    "  zip2      .    .   *3*   .    .    4    .    .",
    "  waggle2'  .    .   *3*  *4*   .    .    .    .",
    `Type "do" to do it, or "name NAME" to keep it as a trick.`,
  ]
  expect reply(edit session, "do").contains("*3*  *4*")
}

test "there's no lesson for what's already done" {
  var session = session_after(7, [solution_of_seed_7])
  expect reply(edit session, "teach 5") == "Sleeve 5 is already done."
  expect reply(edit session, "teach") == `Every sleeve is done. Type "muddle" for more.`
}

test "the help fits a terminal, and names every command" {
  var session = Session.new(7)
  help_lines = session.respond("help")
  expect help_lines.all(line => line.size <= 80)
  expect command.Verb.all.all(verb => help_lines.any(line => line.starts_with("  {verb.name} ")))
}

test "the help's columns line up, and its tip points to aim" {
  var session = Session.new(7)
  help_lines = session.respond("help")
  for verb in command.Verb.all {
    expect help_lines.has("  {verb.usage.pad_end(19)}  {verb.purpose}") and verb.usage.size <= 19
  }

  expect help_lines.has("  flop2                twice")
  tip = help_lines.find_where(line => line.contains("A T A'")) else panic("no such tip")
  expect help_lines[tip + 1].contains(`"aim T"`)
}

test "the help says that do plays aimed moves, and shows a muddle that can be typed" (seed: Int) {
  var session = Session.new(seed)
  help_lines = session.respond("help")
  expect help_lines.any(line => line.starts_with("  do ") and line.contains("aimed"))
  expect help_lines.any(line => line.starts_with("  muddle [ARMS] "))
  example = help_lines.last_where(line => line.starts_with("  muddle ")) else panic("no example")
  expect reply(edit session, example).starts_with("The octopus sneezes.")
}
