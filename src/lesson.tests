import random
import ./samples { effect_of, moves_in, name_tuck_and_fold }

// Plays the lesson, and checks its promise against what was done beforehand.
fn take_lesson(edit game: Game, lesson: Lesson) {
  done_before = game.position.effect.done_sleeves()
  game.play(lesson.moves)
  expect lesson.kept == done_before
  expect (done_before + [lesson.sleeve]).all(sleeve => game.position.effect.is_done(sleeve))
}

test "lessons dress the octopus, whatever the order of the sleeves" (seed: Int) {
  var game = Game.new(seed), order = copy all_sleeves[..], rng = random.new(seed)
  rng.shuffle(edit order)
  for sleeve in order { take_lesson(edit game, for_sleeve(game, sleeve)) }
  expect game.is_won()
}

test "the easiest lesson is the shortest, until none is left" {
  var game = Game.new(each(1..=3))
  while easiest(game) is some(lesson) {
    for sleeve in all_sleeves {
      if game.position.effect.is_done(sleeve) { continue }
      expect 1 <= lesson.moves.size <= for_sleeve(game, sleeve).moves.size
    }

    take_lesson(edit game, lesson)
  }

  expect game.is_won()
}

test "a lesson uses the player's trick, even backwards" {
  var game = Game.new(7)
  game.play(fewest_moves(game, all_sleeves))
  game.define("tuck", moves_in("flop jig flop' jig'"))
  game.define("nothing", moves_in("flop flop'"))
  game.play(moves_in("tuck"))
  expect easiest(game)?.moves == moves_in("tuck'")
}

// Where some arms are, and whether each is twisted.
fn places(position: Arrangement, arms: [Sleeve]) -> List<(Sleeve, Bool)> {
  arms.map(arm => (position.sleeve_of[arm], position.is_inside_out[position.sleeve_of[arm]]))
}

// What any one word can do. No effect on eight sleeves takes more than 30 repeats to come round.
fn one_word_effects(known: Book) -> List<Arrangement> {
  var effects = Set<Arrangement>()

  // This doesn't ask Book.names, which the lessons rely on.
  for name in known.dealt.map(wriggle => wriggle.name) + known.tricks.keys() {
    for times in 1..=30 {
      for mark in ["", "'"] { effects.add(effect_of(known, "{name}{times}{mark}")) }
    }
  }

  effects.keys()
}

// Widens from the start alone, and says whether so many moves are enough for these sleeves.
fn can_fix_within(limit: Int, start: Arrangement, effects: [Arrangement], goal: [Sleeve]) -> Bool {
  var seen = Set.of([places(start, goal)]), edge: List<Arrangement> = [start]
  for _ in 0..limit {
    for from in replace(edit edge, []) {
      for effect in effects {
        position = from.then(effect)
        if not seen.has(places(position, goal)) { edge.push(position) }
        seen.add(places(position, goal))
      }
    }
  }

  seen.has(places(dressed(), goal))
}

fn shortest_lesson(game: Game, effects: [Arrangement], sleeve: Sleeve) -> Lesson {
  lesson = for_sleeve(game, sleeve)
  goal = game.position.effect.done_sleeves() + [sleeve]
  expect not can_fix_within(lesson.moves.size - 1, game.position.effect, effects, goal)
  lesson
}

test "a plain search can't beat the first lessons of a real hand" (seed: Int, order: [Sleeve; 3]) {
  var game = Game.new(seed)
  name_tuck_and_fold(edit game)
  effects = one_word_effects(game.known)
  for sleeve in order {
    done = game.position.effect.done_sleeves()
    if done.has(sleeve) or done.size > 2 { continue }  // A plain search of more arms is too slow.
    take_lesson(edit game, shortest_lesson(game, effects, sleeve))
  }
}

test "a plain search can't beat the lessons for a nearly dressed octopus" {
  var game = Game.new(each(7, 12))
  while easiest(game) is some(lesson) { take_lesson(edit game, lesson) }
  name_tuck_and_fold(edit game)
  effects = one_word_effects(game.known)
  names = game.known.dealt.map(wriggle => wriggle.name)
  slip =
    each("fold3'", "{names[0]}2 tuck", "{names[1]}' tuck2 {names[1]}", "tuck {names[2]}3 fold'")
  game.play(moves_in(slip))
  for sleeve in all_sleeves.filter(sleeve => not game.position.effect.is_done(sleeve)) {
    expect shortest_lesson(game, effects, sleeve).moves.size <= slip.words().count()
  }
}

test "of equally easy sleeves, the lowest is taught" {
  game = Game.new(7)
  sizes = all_sleeves.map(sleeve => for_sleeve(game, sleeve).moves.size)
  expect sizes[0] > 1 and sizes[1] == 1 and sizes[2] == 1
  expect easiest(game)?.sleeve == 1
}
