// Aims a trick at a sleeve: some wriggles set it up, and are put back after it.
import ./arrangement { Sleeve, all_sleeves }
import ./choice { choices_for }
import ./game { Game }
import ./lesson { Lesson }
import ./notation { Move, written }
import ./set_ups { SetUps, count_sum }
import ./target { Target }

pub data Aim { sleeve: Sleeve, set_up: List<Move>, trick: Move }

// What the player asked for. With no name, any trick will do, but not a wriggle.
pub data Request { name: Text? = none, sleeve: Sleeve? = none }

pub fn Aim.moves(self) -> List<Move> { @set_up + [@trick] + @put_back() }

fn Aim.put_back(self) -> List<Move> {
  @set_up.reversed().map(move => Move { ..move, is_backwards: not move.is_backwards })
}

pub fn Aim.explained(self, game: Game) -> List<Text> {
  trick_line = "  trick:    {@trick.written()}"
  parts: List<Text> = if @set_up.is_empty() {
    [trick_line]
  } else {
    ["  set up:   {written(@set_up)}", trick_line, "  put back: {written(@put_back())}"]
  }

  whole = Lesson { sleeve: @sleeve, kept: game.position.effect.done_sleeves(), moves: @moves() }
  whole.explained_with(parts, game)
}

// Returns none if no set-up works. Of equally short ones, `min_by` keeps the first, which here is
// for the lowest sleeve, and in `for_sleeve` is for the oldest trick.
pub fn best(game: Game, asked: Request) -> Aim? {
  names: List<Text> = if asked.name is some(name) { [name] } else { game.known.tricks.keys() }
  sleeves = all_sleeves.filter(sleeve => {
    not game.position.effect.is_done(sleeve) and (asked.sleeve is none or asked.sleeve == sleeve)
  })

  aims = sleeves.filter_map(sleeve => for_sleeve(game, names, sleeve))
  aims.min_by(aim => aim.set_up.size)
}

fn for_sleeve(game: Game, names: [Text], sleeve: Sleeve) -> Aim? {
  reachable = set_ups.simplest(game.known, Target.of(game.position.effect, sleeve))
  aims = names.filter_map(name => for_trick(game, name, sleeve, reachable))
  aims.min_by(aim => aim.set_up.size)
}

fn for_trick(game: Game, name: Str, sleeve: Sleeve, reachable: SetUps) -> Aim? {
  choices = choices_for(game.known, name)
  var hits = List<Aim>()
  for target, set_up in reachable {
    for choice in choices {
      if target.is_hit_by(choice.effect) { hits.push(Aim { sleeve, set_up, trick: choice.move }) }
    }
  }

  hits.min_by(aim => (aim.set_up.size, count_sum(aim.set_up) + aim.trick.times))
}
