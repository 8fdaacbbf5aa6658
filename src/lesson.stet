// Works out a trick that fixes one sleeve and keeps those that are done.
import ./arrangement { Arrangement, Sleeve, all_sleeves, dressed }
import ./book { Book }
import ./game { Game }
import ./notation { Move }
import ./picture
import ./search
import ./summary

pub data Lesson { sleeve: Sleeve, kept: List<Sleeve>, moves: List<Move> }

// The moves are as few as they can be, and may use the player's own tricks.
pub fn for_sleeve(game: Game, sleeve: Sleeve) -> Lesson {
  kept = game.position.effect.done_sleeves()
  Lesson { sleeve, kept, moves: fewest_moves(game, kept + [sleeve]) }
}

// Returns none if every sleeve is done.
pub fn easiest(game: Game) -> Lesson? {
  undone = all_sleeves.filter(sleeve => not game.position.effect.is_done(sleeve))
  lessons = undone.map(sleeve => for_sleeve(game, sleeve))
  lessons.min_by(lesson => lesson.moves.size)
}

// Gives the trick and its promise, and shows how the arms that matter get home.
pub fn Lesson.explained(self, game: Game) -> List<Text> {
  position = game.position.effect
  var effect = dressed()
  var stops: List<(Text, Arrangement)> = [("now", position)]
  for move in @moves {
    effect = effect.then(game.known.effect_of(move))
    stops.push((move.written(), position.then(effect)))
  }

  keeping = if @kept.is_empty() { "" } else { " and keep {summary.listed("sleeve", @kept)}" }
  heading: List<Text> = [
    "To fix sleeve {summary.label(@sleeve)}{keeping}:",
    "  {notation.written(@moves)}",
    "It {summary.in_brief(effect)}.",
    "Watch where it takes the arms that matter:",
  ]

  heading + picture.journey(stops, @kept + [@sleeve])
}

fn fewest_moves(game: Game, goal: [Sleeve]) -> List<Move> {
  choices = every_move(game.known)
  effects = choices.map(choice => choice.effect)
  route = search.shortest_route(game.position.effect, effects, goal)
    else panic("a game can always be won")
  route.map(at => choices[at].move)
}

data Choice { move: Move, effect: Arrangement }

// Each different thing that one move can do, written in its simplest way.
fn every_move(known: Book) -> List<Choice> {
  var choices = List<Choice>(), seen = Set.of([dressed()])
  for name in known.names() {
    var times = 1
    while known.effect_of(Move { name, times }) != dressed() {
      for is_backwards in [false, true] {
        move = Move { name, times, is_backwards }
        effect = known.effect_of(move)
        if not seen.has(effect) { choices.push(Choice { move, effect }) }
        seen.add(effect)
      }

      times += 1
    }
  }

  choices
}
