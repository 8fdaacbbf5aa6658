// The conversation with the player: a line comes in, and lines go out.
part session_spec, session_proofs

import printf
import ./aim { Aim, Request }
import ./arrangement { Sleeve, all_sleeves, dressed }
import ./book { BookError, NamedTrick }
import ./command { BadArms, BadName, BadSleeve, BadUsage, Command, RepeatedArm }
import ./game { Game, MuddleError }
import ./help
import ./lesson { Lesson }
import ./notation { BadMove, Move, written }
import ./picture
import ./summary
import ./trick { performed }

pub type Session {
  seed: Int,
  game: Game,
  latest: List<Move>? = none,  // The moves that a bare "do" or "name" refers to.
  pub readonly is_over: Bool = false,
}
  claim if @latest is some(moves) { @game.known.knows_all(moves) }

  // The seed that "look" shows is still the one that dealt the game.
  claim every method { @seed == old @seed }

// Why a command has nothing to work on.
type Refusal = no_latest | nothing_to_undo | already_done(Sleeve) | all_done | no_tricks | no_set_up

const lesson_hint = "Type \"do\" to do it, or \"name NAME\" to keep it as a trick."

// This and `respond` can't use the clock or chance, so a seed and the lines typed decide the game.
pub fn Session.new(seed: Int) -> Session uses nothing { Session { seed, game: Game.new(seed) } }

pub fn Session.welcome(self) -> List<Text> {
  title: List<Text> = [
    "EIGHT SLEEVES, ALL WRONG (seed {@seed})",
    "Get each arm into the sleeve with its own number, and no cuff inside out (###).",
    "",
  ]

  moves = "{@game.known.dealt[0].name} {@game.known.dealt[1].name}"
  hint = "Type \"{moves}\" to move, \"try {moves}\" to think first, or \"help\"."
  title + @overview() + ["", hint]
}

pub fn Session.respond(edit self, line: Str) -> List<Text> uses nothing {
  claim if command.parse(line) returns some(asked) and (old self).accepts(asked) {
    @has_obeyed(old self, asked)
  } else {
    // A line that's blank, can't be read or is refused changes nothing.
    identical(self, old self)
  }

  {
    asked = command.parse(line) else return []
    @obey(asked)
  } catch problem {
    match problem {
      BadMove(bad) => [bad_move_message(bad)]
      BadName(bad) => [bad_name_message(bad)]
      BadSleeve(_) => ["The sleeves are numbered from 1 to 8."]
      BadArms(_) => ["Give all eight arms in order, as in \"muddle 2 #1# 4 3 6 #5# 8 7\"."]
      RepeatedArm(_) => ["Each arm goes in just one sleeve."]
      BadUsage(bad) => ["Write that as \"{bad.verb.usage}\"."]
      BookError(error) => [book_error_message(error)]
      MuddleError(error) => [muddle_error_message(error)]
      Refusal(refusal) => [refusal_message(refusal)]
    }
  }
}

fn Session.obey(edit self, asked: Command) -> List<Text> {
  claim succeeds == (old self).accepts(asked)
  claim if succeeds { @has_obeyed(old self, asked) } else { identical(self, old self) }

  match asked {
    :play(moves) => @play(moves)
    :play_latest => @play(@latest else fail Refusal.no_latest)
    :summarize(moves) => @summarize(moves)
    :define(name, moves) => @define(name, moves)
    :define_latest(name) => @define(name, @latest else fail Refusal.no_latest)
    :forget(name) => @forget(name)
    :teach(sleeve) => @teach(sleeve)
    :aim(request) => @aim(request)
    :look => @overview() + ["This is seed {@seed}."]
    :undo => {
      moves = @game.undo() else fail Refusal.nothing_to_undo
      @with_sleeves("Took back {written(moves)}.")
    }
    :restart => {
      @game.restart()
      @with_sleeves("Back to the start of this muddle.")
    }
    :muddle => {
      @game.muddle_again()
      @sneeze()
    }
    :muddle_as(typed) => {
      @game.muddle_as(typed)
      @sneeze()
    }
    :help => help.lines(@game.known)
    :quit => {
      @is_over = true
      ["The octopus waves goodbye, eight times."]
    }
  }
}

fn Session.play(edit self, moves: [Move]) -> List<Text> {
  was_won = @game.is_won()
  @game.play(moves)
  @latest = moves
  if was_won or not @game.is_won() { return picture.sleeves(@game.position.effect) }
  picture.octopus(@game.position.effect) + [
    "Eight sleeves, all right! You did it in {@game.move_count().with_noun("move", "moves")}.",
    "Type \"muddle\" for another, or \"quit\".",
  ]
}

fn Session.summarize(edit self, moves: [Move]) -> List<Text> {
  claim identical(@game, old @game)

  // What's summarized is what the wriggles would do, one at a time.
  claim if succeeds {
    result == summary.in_full(
      performed(dressed(), @game.known.spelled_out(moves)),
      @game.position.effect,
    )
  }

  effect = @game.known.combine(moves).effect
  @latest = moves
  summary.in_full(effect, @game.position.effect)
}

fn Session.define(edit self, name: Str, moves: [Move]) -> List<Text> {
  @game.define(name, moves)
  ["The octopus has learned a trick."] + trick_lines(name, @game.known.tricks[name])
}

fn Session.forget(edit self, name: Str) -> List<Text> {
  @game.forget(name)

  // The name may be given to another trick, which would change what the latest moves mean.
  if @latest is some(moves) and moves.any(move => move.name == name) { @latest = none }
  ["The octopus has forgotten \"{name}\"."]
}

fn Session.teach(edit self, wanted: Sleeve?) -> List<Text> {
  claim identical(@game, old @game)

  // The lesson that's shown is honest, and its moves are the ones that "do" will play.
  claim if succeeds {
    any Lesson.explained(shown, shown_for) returned lines {
      result.starts_with(lines)
        and identical(shown_for, @game)
        and shown.is_honest(@game)
        and @latest == shown.moves
        and (wanted is none or wanted == shown.sleeve)
    }
  }

  taught = match wanted {
    some(sleeve) if @game.position.effect.is_done(sleeve) => fail Refusal.already_done(sleeve)
    some(sleeve) => lesson.for_sleeve(@game, sleeve)
    none => lesson.easiest(@game) else fail Refusal.all_done
  }

  @latest = taught.moves
  taught.explained(@game) + [lesson_hint]
}

fn Session.aim(edit self, asked: Request) -> List<Text> {
  claim succeeds == aim.is_possible(old @game, asked)
  claim if succeeds { @has_obeyed(old self, :aim(asked)) } else { identical(self, old self) }

  // The aim that's shown is the best, and its moves are the ones that "do" will play.
  claim if succeeds {
    any Aim.explained(shown, shown_for) returned lines {
      result.starts_with(lines)
        and identical(shown_for, @game)
        and shown.is_best(@game, asked)
        and @latest is some(moves)
        and moves == shown.sequence()
    }
  }

  if asked.name is some(name) and not @game.known.knows(name) { fail BookError.unknown(name) }
  if asked.sleeve is some(sleeve) and @game.position.effect.is_done(sleeve) {
    fail Refusal.already_done(sleeve)
  }

  if @game.is_won() { fail Refusal.all_done }
  if asked.name is none and @game.known.tricks.is_empty() { fail Refusal.no_tricks }
  aimed = aim.best(@game, asked) else fail Refusal.no_set_up
  @latest = aimed.moves()
  aimed.explained(@game) + [lesson_hint]
}

fn Session.overview(self) -> List<Text> {
  wriggles = @game.known.dealt.map(wriggle => {
    "  {wriggle.name.pad_end(7)}{summary.in_brief(wriggle.effect)}"
  })

  var lines = picture.octopus(@game.position.effect) + ["", "Its wriggles:"] + wriggles
  if not @game.known.tricks.is_empty() { lines.push("Your tricks:") }
  for name, named in @game.known.tricks { lines += trick_lines(name, named) }
  lines
}

fn trick_lines(name: Str, named: NamedTrick) -> List<Text> {
  ["  {name} = {written(named.moves)}", "         {summary.in_brief(named.trick.effect)}"]
}

fn Session.with_sleeves(self, news: Text) -> List<Text> {
  [news] + picture.sleeves(@game.position.effect)
}

fn Session.sneeze(self) -> List<Text> {
  ["The octopus sneezes. Eight sleeves, all wrong."] + picture.octopus(@game.position.effect)
}

fn bad_move_message(bad: BadMove) -> Text {
  shown = printf.replace_control_chars(bad.word)
  "\"{shown}\" isn't a move. Write a name, then a count or ' if you like."
}

fn bad_name_message(bad: BadName) -> Text {
  shown = printf.replace_control_chars(bad.word)
  "\"{shown}\" can't name a trick. Use a to z and hyphens, and not a command."
}

fn book_error_message(error: BookError) -> Text {
  match error {
    :unknown(name) => "The octopus doesn't know \"{name}\". Type \"look\" or \"help\"."
    :taken(name) => "The octopus already knows \"{name}\". Choose another name."
    :is_wriggle(name) => "\"{name}\" is a wriggle, and an octopus never forgets those."
    :in_use(name, user) => "\"{name}\" is part of \"{user}\", so forget that first."
  }
}

fn muddle_error_message(error: MuddleError) -> Text {
  match error {
    :not_all_wrong =>
      "A muddle has every arm in the wrong sleeve, and two to six sleeves inside out."
    :out_of_reach(one, other) => {
      arms = "{summary.label(one)} and {summary.label(other)}"
      "The octopus's wriggles can't undo that muddle. Try swapping arms {arms}."
    }
  }
}

fn refusal_message(refusal: Refusal) -> Text {
  match refusal {
    :no_latest => "There are no moves to go by yet. Try some first."
    :nothing_to_undo => "There's nothing to undo."
    :already_done(sleeve) => "Sleeve {summary.label(sleeve)} is already done."
    :all_done => "Every sleeve is done. Type \"muddle\" for more."
    :no_tricks => "There are no tricks to aim yet. Name one first."
    :no_set_up => "No set-up can do that from here. Try another trick, or \"teach\"."
  }
}
