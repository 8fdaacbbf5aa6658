// Keeps watch on the work that lessons take. test/hard_hands.sh does the same for their memory.
import tasks
import ./game { Game }
import ./lesson
import ./notation

fn longest_lesson(seed: Int) -> Int {
  var game = Game.new(seed), longest = 0
  while lesson.easiest(game) is some(taught) {
    game.play(taught.moves)
    longest = max(longest, taught.moves.size)
  }

  longest
}

// A test measures CPU time by counting steps, so the result doesn't depend on the machine. Each
// budget is about a quarter more than its game takes, which isn't the time that a player waits.
fn longest_lesson_within(budget: Duration, seed: Int) -> Int {
  tasks.isolated(limits: tasks.Limits { cpu: :total(budget) }, () => longest_lesson(seed))
}

test "a usual hand is taught with little work" { expect longest_lesson_within(28ms, 7) == 5 }

test "the slowest hand that we know of is taught within its budget" {
  set_time_limit(120s)
  expect longest_lesson_within(17s, 1833) == 12
}

test "a hand that needs a very long lesson is taught within its budget" {
  set_time_limit(120s)
  expect longest_lesson_within(11s, 8181) == 18
}

// With seed 1833, this leaves just arms 6 and 8 to swap, which takes twelve moves.
const way_to_hard_swap = "squirm bob' jig4 bob3 bob jig2' bob' zip' jig zip jig3 bob3 jig bob3"

test "a few tricks that don't help don't stall a lesson" {
  set_time_limit(120s)
  var game = Game.new(1833)
  game.play(notation.parse(way_to_hard_swap))
  game.define("tuck", notation.parse("bob zip bob' zip'"))
  game.define("fold", notation.parse("bob zip"))
  game.define("pleat", notation.parse("zip tuck zip'"))
  game.define("hem", notation.parse("fold2 bob'"))
  game.define("darn", notation.parse("tuck bob2"))
  game.define("knit", notation.parse("zip2 bob"))

  // This is all that the same hand is allowed without them.
  taught = tasks.isolated(limits: tasks.Limits { cpu: :total(17s) }, () => lesson.easiest(game))
  expect taught?.moves.size == 12
}
