import random

// Plays the lesson, and checks its promise against what was done beforehand.
fn take_lesson(edit game: Game, lesson: Lesson) {
  done_before = game.position.effect.done_sleeves()
  game.play(lesson.moves)
  expect lesson.kept == done_before
  expect (done_before + [lesson.sleeve]).all(sleeve => game.position.effect.is_done(sleeve))
}

test "lessons dress the octopus, whatever the order of the sleeves" (seed: Int) {
  var game = Game.new(seed), order = copy all_sleeves[..], rng = random.new(seed)
  rng.shuffle(edit order)
  for sleeve in order { take_lesson(edit game, for_sleeve(game, sleeve)) }
  expect game.is_won()
}

test "the easiest lesson is the shortest, until none is left" {
  var game = Game.new(each(1..=3))
  while easiest(game) is some(lesson) {
    for sleeve in all_sleeves {
      if game.position.effect.is_done(sleeve) { continue }
      expect 1 <= lesson.moves.size <= for_sleeve(game, sleeve).moves.size
    }

    take_lesson(edit game, lesson)
  }

  expect game.is_won()
}

test "a lesson uses the player's trick, even backwards" {
  var game = Game.new(7)
  game.play(fewest_moves(game, all_sleeves))
  game.define("tuck", notation.parse("flop jig flop' jig'"))
  game.define("nothing", notation.parse("flop flop'"))
  game.play(notation.parse("tuck"))
  expect easiest(game)?.moves == notation.parse("tuck'")
}
