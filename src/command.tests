test "a line is a command, a sequence or blank" {
  expect parse("  Undo ") == Command.undo
  expect parse("FLOP jig’") == Command.play(notation.parse("flop jig'"))
  expect parse(each("", " \t")) is none
}

test "a command with words left over is refused" {
  expect parse("undo 3") fails BadUsage { verb: :undo }
}
