// The conversation with the player: a line comes in, and lines go out.
part session_spec, session_proofs

import ./aim { Aim, Request }
import ./arrangement { Sleeve, all_sleeves, dressed }
import ./book { BookError, NamedTrick }
import ./command { Command, CommandError }
import ./game { Game }
import ./help
import ./lesson { Lesson }
import ./muddles { MuddleError }
import ./notation { BadMove, Move, written }
import ./picture
import ./refusal { NothingToDo }
import ./summary
import ./trick { performed }

pub type Session {
  seed: Int,
  game: Game,
  latest: List<Move>? = none,  // The moves that a bare "do" or "name" refers to.
  pub readonly is_over: Bool = false,
}
  claim if @latest is some(moves) { @game.known.knows_all(moves) }

  // The seed that "look" shows is still the one that dealt the game.
  claim every method { @seed == old @seed }

const lesson_hint = "Type \"do\" to do it, or \"name NAME\" to keep it as a trick."

// This and `respond` can't use the clock or chance, so a seed and the lines typed decide the game.
pub fn Session.new(seed: Int) -> Session uses nothing { Session { seed, game: Game.new(seed) } }

pub fn Session.welcome(self) -> List<Text> {
  title: List<Text> = [
    "EIGHT SLEEVES, ALL WRONG (seed {@seed})",
    "Get each arm into the sleeve with its own number, and no cuff inside out (###).",
    "",
  ]

  moves = "{@game.known.dealt[0].name} {@game.known.dealt[1].name}"
  hint = "Type \"{moves}\" to move, \"try {moves}\" to think first, or \"help\"."
  title + @overview() + ["", hint]
}

pub fn Session.respond(edit self, line: Str) -> List<Text> uses nothing {
  claim if command.parse(line) returns some(asked) and (old self).accepts(asked) {
    @has_obeyed(old self, asked)
  } else {
    // A line that's blank, can't be read or is refused changes nothing.
    identical(self, old self)
  }

  {
    asked = command.parse(line) else return []
    @obey(asked)
  } catch problem {
    match problem {
      BadMove(bad) => [refusal.for_move(bad)]
      CommandError(error) => [refusal.for_command(error)]
      BookError(error) => [refusal.for_book(error)]
      MuddleError(error) => [refusal.for_muddle(error)]
      NothingToDo(reason) => [refusal.for_nothing_to_do(reason)]
    }
  }
}

fn Session.obey(edit self, asked: Command) -> List<Text> {
  claim succeeds == (old self).accepts(asked)
  claim if succeeds { @has_obeyed(old self, asked) } else { identical(self, old self) }

  match asked {
    :play(moves) => @play(moves)
    :play_latest => @play(@latest else fail NothingToDo.no_latest)
    :summarize(moves) => @summarize(moves)
    :define(name, moves) => @define(name, moves)
    :define_latest(name) => @define(name, @latest else fail NothingToDo.no_latest)
    :forget(name) => @forget(name)
    :teach(sleeve) => @teach(sleeve)
    :aim(request) => @aim(request)
    :look => @overview() + ["This is seed {@seed}."]
    :undo => {
      moves = @game.undo() else fail NothingToDo.nothing_to_undo
      @with_sleeves("Took back {written(moves)}.")
    }
    :restart => {
      @game.restart()
      @with_sleeves("Back to the start of this muddle.")
    }
    :muddle => {
      @game.muddle_again()
      @sneeze()
    }
    :muddle_as(typed) => {
      @game.muddle_as(typed)
      @sneeze()
    }
    :help => help.lines(@game.known)
    :quit => {
      @is_over = true
      ["The octopus waves goodbye, eight times."]
    }
  }
}

fn Session.play(edit self, moves: [Move]) -> List<Text> {
  was_won = @game.is_won()
  @game.play(moves)
  @latest = moves
  if was_won or not @game.is_won() { return picture.sleeves(@game.position.effect) }
  picture.octopus(@game.position.effect) + [
    "Eight sleeves, all right! You did it in {@game.move_count().with_noun("move", "moves")}.",
    "Type \"muddle\" for another, or \"quit\".",
  ]
}

fn Session.summarize(edit self, moves: [Move]) -> List<Text> {
  claim identical(@game, old @game)

  // What's summarized is what the wriggles would do, one at a time.
  claim if succeeds {
    result == summary.in_full(
      performed(dressed(), @game.known.spelled_out(moves)),
      @game.position.effect,
    )
  }

  effect = @game.known.combine(moves).effect
  @latest = moves
  summary.in_full(effect, @game.position.effect)
}

fn Session.define(edit self, name: Str, moves: [Move]) -> List<Text> {
  @game.define(name, moves)
  ["The octopus has learned a trick."] + trick_lines(name, @game.known.tricks[name])
}

fn Session.forget(edit self, name: Str) -> List<Text> {
  @game.forget(name)

  // The name may be given to another trick, which would change what the latest moves mean.
  if @latest is some(moves) and moves.any(move => move.name == name) { @latest = none }
  ["The octopus has forgotten \"{name}\"."]
}

fn Session.teach(edit self, wanted: Sleeve?) -> List<Text> {
  claim identical(@game, old @game)

  // The lesson that's shown is honest, and its moves are the ones that "do" will play.
  claim if succeeds {
    any Lesson.explained(shown, shown_for) returned lines {
      result.starts_with(lines)
        and identical(shown_for, @game)
        and shown.is_honest(@game)
        and @latest == shown.moves
        and (wanted is none or wanted == shown.sleeve)
    }
  }

  @check_not_done(wanted)
  taught = match wanted {
    some(sleeve) => lesson.for_sleeve(@game, sleeve)
    none => {
      easiest = lesson.easiest(@game)

      // The game isn't won, so some sleeve has a lesson.
      prove easiest is not none

      easiest else never
    }
  }

  @latest = taught.moves
  taught.explained(@game) + [lesson_hint]
}

fn Session.aim(edit self, asked: Request) -> List<Text> {
  claim succeeds == aim.is_possible(old @game, asked)
  claim if succeeds { @has_obeyed(old self, :aim(asked)) } else { identical(self, old self) }

  // The aim that's shown is the best, and its moves are the ones that "do" will play.
  claim if succeeds {
    any Aim.explained(shown, shown_for) returned lines {
      result.starts_with(lines)
        and identical(shown_for, @game)
        and shown.is_best(@game, asked)
        and @latest is some(moves)
        and moves == shown.sequence()
    }
  }

  if asked.name is some(name) and not @game.known.knows(name) { fail BookError.unknown(name) }
  @check_not_done(asked.sleeve)
  if asked.name is none and @game.known.tricks.is_empty() { fail NothingToDo.no_tricks }
  aimed = aim.best(@game, asked) else fail NothingToDo.no_set_up
  @latest = aimed.moves()
  aimed.explained(@game) + [lesson_hint]
}

// A lesson needs a sleeve to fix: the one that's wanted, or else any.
fn Session.check_not_done(self, wanted: Sleeve?) {
  if wanted is some(sleeve) and @game.position.effect.is_done(sleeve) {
    fail NothingToDo.already_done(sleeve)
  }

  if @game.is_won() { fail NothingToDo.all_done }
}

fn Session.overview(self) -> List<Text> {
  wriggles = @game.known.dealt.map(wriggle => {
    "  {wriggle.name.pad_end(7)}{summary.in_brief(wriggle.effect)}"
  })

  var lines = picture.octopus(@game.position.effect) + ["", "Its wriggles:"] + wriggles
  if not @game.known.tricks.is_empty() { lines.push("Your tricks:") }
  for name, named in @game.known.tricks { lines += trick_lines(name, named) }
  lines
}

fn trick_lines(name: Str, named: NamedTrick) -> List<Text> {
  ["  {name} = {written(named.moves)}", "         {summary.in_brief(named.trick.effect)}"]
}

fn Session.with_sleeves(self, news: Text) -> List<Text> {
  [news] + picture.sleeves(@game.position.effect)
}

fn Session.sneeze(self) -> List<Text> {
  ["The octopus sneezes. Eight sleeves, all wrong."] + picture.octopus(@game.position.effect)
}
