import ./samples { effect_of, moves_in, sample_book }

test "a named trick is one move, even backwards, repeated or inside another" {
  var known = sample_book()
  known.define("tuck", moves_in("flop jig'"))
  known.define("fold", moves_in("tuck2 sway"))
  expect effect_of(known, "tuck") == effect_of(known, "flop jig'")
  expect effect_of(known, "fold'") == effect_of(known, "sway' jig flop' jig flop'")
}

test "a name can't be used twice, or in its own definition" {
  var known = sample_book()
  known.define("tuck", moves_in("flop jig"))
  expect known.define("tuck", moves_in("sway")) fails BookError.taken("tuck")
  expect known.define("jig", moves_in("sway")) fails BookError.taken("jig")
  expect known.define("fold", moves_in("sway fold")) fails BookError.unknown("fold")
}

test "only a trick that no other uses can be forgotten" {
  var known = sample_book()
  known.define("tuck", moves_in("flop jig"))
  known.define("fold", moves_in("tuck2"))
  expect known.forget("flop") fails BookError.is_wriggle("flop")
  expect known.forget("tuck") fails BookError.in_use("tuck", "fold")
  known.forget("fold")
  known.forget("tuck")
  expect known.forget("tuck") fails BookError.unknown("tuck")
}

test "tricks can nest far beyond what could be spelled out" {
  var known = sample_book(), name = "flop"
  for _ in 0..200 {
    known.define("{name}x", moves_in("{name} {name}"))
    name += "x"
  }

  // Six flops change nothing, and 2^200 is four more than a multiple of six.
  expect effect_of(known, name) == effect_of(known, "flop flop flop flop")
}
