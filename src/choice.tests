import ./samples { moves_in, sample_book }

fn written_choices(known: Book, name: Str) -> Text {
  notation.written(choices_for(known, name).map(choice => choice.move))
}

test "each effect has its lowest count, and goes forwards if that does the same" {
  expect written_choices(sample_book(), "flop") == "flop flop' flop2 flop2' flop3"
  expect written_choices(sample_book(), "jig") == "jig jig' jig2"
}

test "a trick that changes nothing gives no choices" {
  var known = sample_book()
  known.define("nothing", moves_in("flop flop'"))
  expect written_choices(known, "nothing") == ""
}
