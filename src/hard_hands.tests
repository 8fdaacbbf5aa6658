// Keeps watch on the work that lessons take. test/hard_hands.sh does the same for their memory.
import tasks
import ./game { Game }
import ./lesson

fn longest_lesson(seed: Int) -> Int {
  var game = Game.new(seed), longest = 0
  while lesson.easiest(game) is some(taught) {
    game.play(taught.moves)
    longest = max(longest, taught.moves.size)
  }

  longest
}

// A test measures CPU time by counting steps, so the result doesn't depend on the machine. Each
// budget is about a quarter more than its game takes, which isn't the time that a player waits.
fn longest_lesson_within(budget: Duration, seed: Int) -> Int {
  tasks.isolated(limits: tasks.Limits { cpu: :total(budget) }, () => longest_lesson(seed))
}

test "a usual hand is taught with little work" { expect longest_lesson_within(28ms, 7) == 5 }

test "the slowest hand that we know of is taught within its budget" {
  set_time_limit(120s)
  expect longest_lesson_within(17s, 1833) == 12
}

test "a hand that needs a very long lesson is taught within its budget" {
  set_time_limit(120s)
  expect longest_lesson_within(11s, 8181) == 18
}
