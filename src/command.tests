test "a line is a command, a sequence or blank" {
  expect parse("  Undo ") == Command.undo
  expect parse("FLOP jig’") == Command.play(notation.parse("flop jig'"))
  expect parse(each("", " \t")) is none
}

test "a command with words left over is refused" {
  expect parse("undo 3") fails BadUsage { verb: :undo }
}

test "a trick is named with or without its moves" {
  expect parse(each("name tuck = flop jig", "name Tuck=flop jig"))
    == Command.define("tuck", notation.parse("flop jig"))
  expect parse("name my-tuck") == Command.define_latest("my-tuck")
  expect parse(each("name", "name tuck =", "name tuck flop")) fails BadUsage { verb: :name }
}

test "a trick's name can't be mistaken for a count, a mark or a command" {
  word = each("tuck2", "tuck'", "-", "undo", "try")
  expect parse("name {word} = flop") fails BadName { word }
}

test "a lesson is for a sleeve from 1 to 8, or for any" {
  expect parse("teach") == Command.teach(none)
  expect parse("teach 1") == Command.teach(0) and parse("teach 8") == Command.teach(7)
  expect parse("teach {each("0", "9", "-1", "me", "99999999999999999999")}") fails BadSleeve {}
}
