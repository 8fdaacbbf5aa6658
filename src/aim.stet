// Aims a trick at a sleeve: some wriggles set it up, and are put back after it.
import ./arrangement { Sleeve, all_sleeves }
import ./choice { Choice, choices_for }
import ./game { Game }
import ./lesson { Lesson }
import ./notation { Move, written }
import ./set_ups { SetUps, count_sum }
import ./target { Target }

pub data Aim { sleeve: Sleeve, set_up: List<Move>, trick: Move }

// What the player asked for. With no name, any trick will do, but not a wriggle.
pub data Request { name: Text? = none, sleeve: Sleeve? = none }

pub fn Aim.moves(self) -> List<Move> { @set_up + [@trick] + @put_back() }

fn Aim.put_back(self) -> List<Move> {
  @set_up.reversed().map(move => Move { ..move, is_backwards: not move.is_backwards })
}

pub fn Aim.explained(self, game: Game) -> List<Text> {
  trick_line = "  trick:    {@trick.written()}"
  parts: List<Text> = if @set_up.is_empty() {
    [trick_line]
  } else {
    ["  set up:   {written(@set_up)}", trick_line, "  put back: {written(@put_back())}"]
  }

  whole = Lesson { sleeve: @sleeve, kept: game.position.effect.done_sleeves(), moves: @moves() }
  whole.explained_with(parts, game)
}

// A trick that may be aimed, and all that one move of it can do.
data Candidate { name: Text, choices: List<Choice> }

// Returns none if no set-up works. Of equally short ones, `min_by` keeps the first, which here is
// for the lowest sleeve, and in `for_sleeve` is for the oldest trick.
pub fn best(game: Game, asked: Request) -> Aim? {
  names: List<Text> = if asked.name is some(name) { [name] } else { game.known.tricks.keys() }
  tricks = names.map(name => Candidate { name, choices: choices_for(game.known, name) })
  sleeves = all_sleeves.filter(sleeve => {
    not game.position.effect.is_done(sleeve) and (asked.sleeve is none or asked.sleeve == sleeve)
  })

  aims = sleeves.filter_map(sleeve => for_sleeve(game, tricks, sleeve))
  aims.min_by(aim => aim.set_up.size)
}

fn for_sleeve(game: Game, tricks: [Candidate], sleeve: Sleeve) -> Aim? {
  reachable = set_ups.simplest(game.known, Target.of(game.position.effect, sleeve))
  aims = tricks.filter_map(trick => for_trick(trick, sleeve, reachable))
  aims.min_by(aim => aim.set_up.size)
}

fn for_trick(trick: Candidate, sleeve: Sleeve, reachable: SetUps) -> Aim? {
  var simplest: Aim? = none
  for target, set_up in reachable {
    if simplest is some(found) and found.set_up.size < set_up.size { continue }
    for choice in trick.choices {
      if not target.is_hit_by(choice.effect) { continue }
      hit = Aim { sleeve, set_up, trick: choice.move }
      if simplest is some(found) and found.cost() <= hit.cost() { continue }
      simplest = hit
    }
  }

  simplest
}

fn Aim.cost(self) -> (Int, Int) { (@set_up.size, count_sum(@set_up) + @trick.times) }
