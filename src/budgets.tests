// Holds lessons, aims, typed muddles and the advice on what to swap to budgets of work and memory.
// test/budgets.sh measures the same jobs in the built program.
import random
import tasks
import ./aim { Request }
import ./arrangement { all_sleeves, cycle }
import ./choice { choices_for }
import ./game { Game }
import ./lesson
import ./notation { Move }
import ./reach
import ./samples { moves_in }
import ./session { Session }

fn longest_lesson(seed: Int) -> Int {
  var game = Game.new(seed), longest = 0
  while lesson.easiest(game) is some(taught) {
    game.play(taught.moves)
    longest = max(longest, taught.moves.size)
  }

  longest
}

// A test measures CPU time by counting steps, so the result doesn't depend on the machine. Each
// budget is about a quarter more than its game takes, which isn't the time that a player waits.
fn longest_lesson_within(budget: Duration, seed: Int) -> Int {
  tasks.isolated(limits: tasks.Limits { cpu: :total(budget) }, () => longest_lesson(seed))
}

test "a usual hand is taught with little work" { expect longest_lesson_within(25ms, 7) == 5 }

test "a hand that needs a long lesson is taught within its budget" {
  expect longest_lesson_within(380ms, 1833) == 12
}

test "the slowest hand that we know of is taught within its budget" {
  expect longest_lesson_within(1s, 8181) == 18
}

// With seed 1833, this leaves just arms 6 and 8 to swap, which takes twelve moves.
const way_to_hard_swap = "squirm bob' jig4 bob3 bob jig2' bob' zip' jig zip jig3 bob3 jig bob3"

test "a few tricks that don't help don't stall a lesson" {
  var game = Game.new(1833)
  game.play(moves_in(way_to_hard_swap))
  game.define("tuck", moves_in("bob zip bob' zip'"))
  game.define("fold", moves_in("bob zip"))
  game.define("pleat", moves_in("zip tuck zip'"))
  game.define("hem", moves_in("fold2 bob'"))
  game.define("darn", moves_in("tuck bob2"))
  game.define("knit", moves_in("zip2 bob"))
  taught = tasks.isolated(limits: tasks.Limits { cpu: :total(2s) }, () => lesson.easiest(game))
  expect taught?.moves.size == 12
}

// With seed 8181, this leaves just cuff 6 to turn, which takes eighteen moves.
const way_to_hard_cuff = """
  squirm' sway2 bob' sway2 bob' sway2 bob squirm bob' squirm bob squirm2' squirm sway' bob squirm
  bob' sway squirm2' squirm' bob' squirm' bob squirm2 bob' squirm' bob
  """

// Names thirty tricks that all leave out some of the wriggles. These are the costly kind, since
// they give the search more moves to try, and may not bring its goal any nearer.
fn name_costly_tricks(edit game: Game, seed: Int) {
  var rng = random.new(seed), name = "trick"
  wriggles = rng.sample(game.known.dealt, rng.between(2, game.known.dealt.size - 1))
  for _ in 0..30 {
    name += "x"
    game.define(name, List.filled_by(rng.between(2, 8), _ => {
      Move { name: wriggles[rng.below(wriggles.size)].name, times: rng.between(1, 3) }
    }))
  }
}

// This leaves room for thirty tricks that each have many different repeats.
const lesson_limits = tasks.Limits { cpu: :total(17s), memory: 64 << 20 }

test "no tricks make a hard lesson slow or large" (tricks_seed: Int) {
  set_time_limit(120s)
  (seed, way, longest) = each((1833, way_to_hard_swap, 12), (8181, way_to_hard_cuff, 18))
  var game = Game.new(seed)
  game.play(moves_in(way))
  name_costly_tricks(edit game, tricks_seed)
  taught = tasks.isolated(limits: lesson_limits, () => lesson.easiest(game))
  expect taught is some(found) and found.kept.size >= 6 and found.moves.size <= longest
}

test "no hand, tricks or order of sleeves make a lesson slow or large" (
  seed: Int,
  tricks_seed: Int,
  order_seed: Int,
) {
  set_time_limit(120s)
  var game = Game.new(seed), order = copy all_sleeves[..], rng = random.new(order_seed)
  name_costly_tricks(edit game, tricks_seed)
  rng.shuffle(edit order)
  for sleeve in order {
    game.play(tasks.isolated(limits: lesson_limits, () => lesson.for_sleeve(game, sleeve)).moves)
  }

  expect game.is_won()
}

const aim_limits = tasks.Limits { cpu: :total(200ms), memory: 8 << 20 }

fn can_aim_within_budget(game: Game) -> Bool {
  tasks.isolated(limits: aim_limits, () => aim.best(game, Request {})) is not none
}

test "a hundred of the costliest tricks are aimed or refused within a budget" {
  var game = Game.new(7), name = "trick", answers = List<Bool>()
  for _ in 0..100 {
    name += "x"
    game.define(name, moves_in("waggle zip"))
  }

  // No trick has more different moves, since none takes over 30 repeats to come round.
  expect choices_for(game.known, name).size == 29
  while lesson.easiest(game) is some(taught) {
    answers.push(can_aim_within_budget(game))
    game.play(taught.moves)
  }

  expect answers.has(true) and answers.has(false)
}

test "no hand or tricks make an aim slow or large" (seed: Int, tricks_seed: Int) {
  set_time_limit(120s)
  var game = Game.new(seed)
  name_costly_tricks(edit game, tricks_seed)
  for sleeve in all_sleeves {
    _ = can_aim_within_budget(game)
    game.play(lesson.for_sleeve(game, sleeve).moves)
  }

  expect not can_aim_within_budget(game)
}

// Tries the seed's muddle as it is, and with two arms swapped, a cuff turned or both.
fn count_reached_within(budget: Duration, seed: Int) -> Int {
  game = Game.new(seed)
  limits = tasks.Limits { cpu: :total(budget), memory: 64 << 20 }
  [cycle([], []), cycle([0, 1], []), cycle([], [0]), cycle([0, 1], [0])].count(change => {
    position = game.position.effect.then(change)
    tasks.isolated(limits: limits, () => reach.way_to(game.known.dealt, position)) is not none
  })
}

test "a muddle that's out of reach is ruled out without a search" {
  game = Game.new(3633)
  swapped = game.position.effect.then(cycle([0, 1], []))
  limits = tasks.Limits { cpu: :total(1ms) }
  expect tasks.isolated(limits: limits, () => reach.way_to(game.known.dealt, swapped)) is none
}

test "the slowest hand that we know of reaches a muddle within its budget" {
  expect count_reached_within(1700ms, 68436) == 4
}

test "every hand reaches all the positions or half, and tells which within a budget" (seed: Int) {
  expect count_reached_within(4s, seed) is 2 | 4
}

test "the slowest advice that we know of is given within its budget" {
  limits = tasks.Limits { cpu: :total(2400ms), memory: 64 << 20 }
  reply = tasks.isolated(limits: limits, () => {
    var session = Session.new(523949)
    session.respond("muddle 8 4 5 7 #1# 3 #6# 2")
  })

  expect reply[0].ends_with("Try swapping arms 8 and 4.")
}
