import ./samples { moves_in }

test "a line is a command, a sequence or blank" {
  expect parse("  Undo ") == Command.undo
  expect parse("FLOP jig’") == Command.play(moves_in("flop jig'"))
  expect parse(each("", " \t")) is none
}

test "a command with words left over is refused" {
  expect parse("undo 3") fails CommandError.bad_usage(:undo)
}

test "a trick is named with or without its moves" {
  expect parse(each("name tuck = flop jig", "name Tuck=flop jig"))
    == Command.define("tuck", moves_in("flop jig"))
  expect parse("name my-tuck") == Command.define_latest("my-tuck")
  expect parse(each("name", "name tuck =", "name tuck flop")) fails CommandError.bad_usage(:name)
}

test "a trick's name can't be mistaken for a count, a mark or a command" {
  word = each("tuck2", "tuck'", "-", "undo", "try")
  expect parse("name {word} = flop") fails CommandError.bad_name(word)
}

test "a lesson is for a sleeve from 1 to 8, or for any" {
  expect parse("teach") == Command.teach(none)
  expect parse("teach 1") == Command.teach(0) and parse("teach 8") == Command.teach(7)
  number = each("0", "9", "-1", "me", "99999999999999999999")
  expect parse("teach {number}") fails CommandError.bad_sleeve
}

test "an aim has a name, a sleeve, both or neither" {
  expect parse("aim") == Command.aim(Request {})
  expect parse("aim 8") == Command.aim(Request { sleeve: 7 })
  expect parse("aim my-tuck") == Command.aim(Request { name: "my-tuck" })
  expect parse("AIM Tuck 1") == Command.aim(Request { name: "tuck", sleeve: 0 })
}

test "an aim's shape is judged before its sleeve" {
  words = each("jig2", "jig'", "-1", "é", "4 jig", "jig2 9", "jig 9 9")
  expect parse("aim {words}") fails CommandError.bad_usage(:aim)
  ending = each("0", "9", "4th", "jig jig", "jig -1", "undo 9")
  expect parse("aim {ending}") fails CommandError.bad_sleeve
}

test "a muddle's arms are in the order of their sleeves, and a mark may be on either side" {
  typed = arrangement.cycle([0, 1, 2], [1])
  expect parse("muddle 3 {each("#1#", "#1", "1#")} 2 4 5 6 7 8") == Command.muddle_as(typed)
  expect parse("muddle") == Command.muddle
}

test "an arm is one digit from 1 to 8, with at most one mark on each side" {
  word =
    each("0", "9", "01", "+1", "11", "#", "##", "###", "##1", "1##", "*1*", "1,", "=", "1=", "é")
  expect parse("muddle 3 {word} 2 4 5 6 7 8") fails CommandError.bad_arms
}
