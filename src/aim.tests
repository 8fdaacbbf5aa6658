import ./arrangement { Arrangement, all_sleeves }
import ./samples { moves_in, name_tuck_and_fold }

fn game_after(sequence: Str) -> Game {
  var game = Game.new(7)
  game.define("tuck", moves_in("flop jig flop' jig'"))
  game.define("swap", moves_in("flop zip'"))
  game.play(moves_in(sequence))
  game
}

fn aimed(game: Game, asked: Request) -> Text? { notation.written((try best(game, asked)).moves()) }

test "the set-up is put back in reverse, with each direction flipped" {
  expect aimed(game_after(""), Request { name: "tuck", sleeve: 7 })
    == "flop waggle' tuck waggle flop'"
}

test "a trick that turns no cuff in place can't be aimed at one" {
  game = game_after("zip4' waggle3'")
  expect aimed(game, Request { name: "tuck", sleeve: 7 }) is none
  expect aimed(game, Request { sleeve: 7 }) == "swap2"
}

test "the older trick wins a tie, even with a higher count" {
  var game = game_after("zip4' waggle3'")
  game.define("cuffs", moves_in("flop zip' flop zip'"))
  expect aimed(game, Request { sleeve: 7 }) == "swap2"
  game.forget("swap")
  game.define("swap", moves_in("flop zip'"))
  expect aimed(game, Request { sleeve: 7 }) == "cuffs"
}

test "a trick that changes nothing can't be aimed" {
  var game = Game.new(7)
  game.define("nothing", moves_in("jig jig'"))
  expect best(game, Request {}) is none
}

// The moves in the set-up, the sleeve, the trick's place in the list, and the sum of the counts.
type Rank = (Int, Int, Int, Int)

data Sequence { effect: Arrangement, size: Int, counts: Int }

// Every move of a name, in both directions, up to the count at which it comes round.
fn single_moves(game: Game, name: Str) -> List<Sequence> {
  once = game.known.effect_of(Move { name })
  var moves = List<Sequence>(), effect = once, counts = 1
  while effect != dressed() {
    for way in [effect, effect.backwards()] {
      moves.push(Sequence { effect: way, size: 1, counts })
    }

    effect = effect.then(once)
    counts += 1
  }

  moves
}

fn set_ups_within_two_moves(game: Game) -> List<Sequence> {
  singles = game.known.dealt.flat_map(wriggle => single_moves(game, wriggle.name))
  pairs = singles.flat_map(first => singles.map(next => {
    Sequence { effect: first.effect.then(next.effect), size: 2, counts: first.counts + next.counts }
  }))

  singles + pairs + [Sequence { effect: dressed(), size: 0, counts: 0 }]
}

// Plays every trick inside every short set-up on the whole octopus, and ranks those that work.
fn plain_ranks(game: Game, names: [Text]) -> List<Rank> {
  before = game.position.effect
  tricks = names.map(name => single_moves(game, name))
  var ranks = List<Rank>()
  for set_up in set_ups_within_two_moves(game) {
    ready = before.then(set_up.effect)
    put_back = set_up.effect.backwards()
    for place, moves in tricks {
      for move in moves {
        after = ready.then(move.effect).then(put_back)
        if all_sleeves.any(kept => before.is_done(kept) and not after.is_done(kept)) { continue }
        for sleeve in all_sleeves {
          if before.is_done(sleeve) or not after.is_done(sleeve) { continue }
          ranks.push((set_up.size, sleeve, place, set_up.counts + move.counts))
        }
      }
    }
  }

  ranks
}

fn rank_if_short(aim: Aim, names: [Text]) -> Rank? {
  if aim.set_up.size > 2 { return none }
  place = names.find(aim.trick.name) else panic("that trick wasn't asked for")
  (aim.set_up.size, aim.sleeve, place, (aim.set_up + [aim.trick]).sum(move => move.times))
}

fn expect_best(game: Game, name: Text?, names: [Text], sleeve: Sleeve) {
  ranks = plain_ranks(game, names)
  for asked in [Request { name }, Request { name, sleeve }] {
    rank = if best(game, asked) is some(aim) { rank_if_short(aim, names) } else { none }
    expect rank == ranks.filter(rival => asked.sleeve is none or rival.1 == sleeve).min()
  }
}

type Lessons = Int where 0 <= it <= 5

test "a plain search of short set-ups has the same preferences" (
  seed: Int,
  lessons: Lessons,
  sleeve: Sleeve,
) {
  var game = Game.new(seed)
  for _ in 0..lessons {
    if lesson.easiest(game) is some(taught) { game.play(taught.moves) }
  }

  name_tuck_and_fold(edit game)
  expect_best(game, none, ["tuck", "fold"], sleeve)
  wriggle = game.known.dealt[2].name
  expect_best(game, wriggle, [wriggle], sleeve)
}
