// Plays whole games against pencil and paper. The paper knows only what the screen has shown, so
// this folder imports nothing of the game but the session that it types into.
import random
import ../session { Session }
import ./actions { Action, Pick, act, type_muddle }
import ./checks { check_look }
import ./model { Slip, properly_dressed }
import ./reading { read_opening }

// Takes the actions, and then lessons until the game is won.
fn check_game(seed: Int, actions: [Action]) {
  var session = Session.new(seed), paper = read_opening(session.welcome())
  expect paper.slip_in(paper.row) is none
  for action in actions {
    act(edit paper, edit session, action)
    check_look(paper, session.respond("look"))
  }

  while paper.row != properly_dressed {
    act(edit paper, edit session, :teach(none))
    act(edit paper, edit session, :play_latest)
  }

  act(edit paper, edit session, :teach(none))
}

test "the screen agrees with the paper, and lessons finish any game" (
  seed: Int,
  actions: [Action; 20],
) {
  check_game(seed, actions)
}

test "a lesson is kept as a trick, built on, forgotten and replaced" {
  wriggle = Pick { name: 0, is_twice: false, is_backwards: false }
  trick = Pick { name: 4, is_twice: true, is_backwards: true }  // Seed 7 deals four wriggles.
  check_game(7, [
    :define_latest(:tuck),
    :play_latest,
    :take_lesson(2),
    :teach(2),
    :teach(5),
    :define_latest(:tuck),
    :define_latest(:tuck),
    :define(:fold, [trick, wriggle]),
    :forget(:tuck),
    :forget(:fold),
    :forget(:fold),
    :forget_wriggle,
    :play([wriggle, trick, trick]),
    :forget(:tuck),
    :define(:tuck, [wriggle, wriggle]),
    :play_latest,
    :undo,
  ])
}

test "tricks are aimed, done, kept and aimed again" {
  check_game(each(7, 12, 1833), [
    :aim(none, none),
    :aim(:tuck, none),
    :aim_known(0, 5),
    :define_latest(:tuck),
    :play_latest,
    :aim(:tuck, 5),
    :aim(:tuck, 1),
    :define_latest(:fold),
    :play_latest,
    :aim(none, none),
    :play_latest,
    :undo,
    :forget(:tuck),
  ])
}

test "with each of many hands, a typed muddle is restarted and won" {
  wriggle = Pick { name: 0, is_twice: false, is_backwards: false }
  seed = each(0..20)
  check_game(seed, [:play([wriggle; 3]), :type_muddle(seed), :undo, :play_latest, :restart])
}

test "whatever the hand and the muddle, the swap that's advised is taken" (seed: Int) {
  var rng = random.new(seed)

  // Most hands reach everything, so draw until there's something to advise.
  loop {
    var session = Session.new(rng.below(1_000_000)), paper = read_opening(session.welcome())
    var row = copy paper.row
    rng.shuffle(edit row)
    if paper.slip_in(row) != Slip.out_of_reach { continue }
    expect type_muddle(edit paper, edit session, row) == Slip.out_of_reach
    return
  }
}
