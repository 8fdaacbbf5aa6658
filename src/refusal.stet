// Puts into words why a line is refused.
import printf
import ./arrangement { Sleeve }
import ./book { BookError }
import ./command { CommandError }
import ./help
import ./muddles { MuddleError }
import ./notation { BadMove }
import ./summary { label }

// Why a command has nothing to work on.
pub type NothingToDo =
  | no_latest
  | nothing_to_undo
  | already_done(Sleeve)
  | all_done
  | no_tricks
  | no_set_up

pub fn for_move(bad: BadMove) -> Text {
  "{quoted(bad.word)} isn't a move. Write a name, then a count or ' if you like."
}

pub fn for_command(error: CommandError) -> Text {
  match error {
    :bad_usage(verb) => "Write that as \"{verb.usage}\"."
    :bad_name(word) =>
      "{quoted(word)} can't name a trick. Use a to z and hyphens, and not a command."
    :bad_sleeve => "The sleeves are numbered from 1 to 8."
    :bad_arms => "Give all eight arms in order, as in \"{help.example_muddle}\"."
    :repeated_arm => "Each arm goes in just one sleeve."
  }
}

pub fn for_book(error: BookError) -> Text {
  match error {
    :unknown(name) => "The octopus doesn't know \"{name}\". Type \"look\" or \"help\"."
    :taken(name) => "The octopus already knows \"{name}\". Choose another name."
    :is_wriggle(name) => "\"{name}\" is a wriggle, and an octopus never forgets those."
    :in_use(name, user) => "\"{name}\" is part of \"{user}\", so forget that first."
  }
}

pub fn for_muddle(error: MuddleError) -> Text {
  match error {
    :not_all_wrong =>
      "A muddle has every arm in the wrong sleeve, and two to six sleeves inside out."
    :out_of_reach(one, other) => {
      arms = "{label(one)} and {label(other)}"
      "The octopus's wriggles can't undo that muddle. Try swapping arms {arms}."
    }
  }
}

pub fn for_nothing_to_do(reason: NothingToDo) -> Text {
  match reason {
    :no_latest => "There are no moves to go by yet. Try some first."
    :nothing_to_undo => "There's nothing to undo."
    :already_done(sleeve) => "Sleeve {label(sleeve)} is already done."
    :all_done => "Every sleeve is done. Type \"muddle\" for more."
    :no_tricks => "There are no tricks to aim yet. Name one first."
    :no_set_up => "No set-up can do that from here. Try another trick, or \"teach\"."
  }
}

// A word that couldn't be read may hold anything, even an escape that the terminal would obey.
fn quoted(word: Str) -> Text { "\"{printf.replace_control_chars(word)}\"" }
