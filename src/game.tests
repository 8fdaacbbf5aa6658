fn Game.first_wriggle(self) -> Move { Move { name: @known.dealt[0].name } }

fn Game.last_wriggle(self) -> Move { Move { name: @known.dealt[@known.dealt.size - 1].name } }

test "the same seed deals the same wriggles and the same muddles" (seed: Int) {
  var one = Game.new(seed), other = Game.new(seed)
  expect one.known.dealt == other.known.dealt and one.position.effect == other.position.effect

  one.play([one.first_wriggle()])
  one.muddle_again()
  other.muddle_again()
  expect one.position.effect == other.position.effect and one.move_count() == 0
}

test "undo takes back a whole turn, and restart takes back all of them" {
  var game = Game.new(1)
  start = game.position.effect
  game.play([game.first_wriggle()])
  middle = game.position.effect
  pair = [game.last_wriggle(), game.first_wriggle()]
  game.play(pair)
  expect game.move_count() == 3

  expect game.undo() == pair
  expect game.position.effect == middle and game.move_count() == 1

  game.play(pair)
  game.restart()
  expect game.position.effect == start and game.undo() is none
}

test "a turn can be undone after its trick is forgotten" {
  var game = Game.new(1)
  start = game.position.effect
  game.define("tuck", [game.first_wriggle(), game.last_wriggle()])
  game.play([Move { name: "tuck" }])
  game.forget("tuck")
  expect game.undo() is not none and game.position.effect == start
}

test "a forgotten name is gone, and can be given to another trick" {
  var game = Game.new(1)
  tuck = Move { name: "tuck" }
  game.define("tuck", [game.first_wriggle()])
  game.forget("tuck")
  expect game.play([tuck]) fails book.BookError.unknown("tuck")

  game.define("tuck", [game.last_wriggle()])
  expect game.known.effect_of(tuck) == game.known.effect_of(game.last_wriggle())
}
