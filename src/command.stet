// What a typed line asks for.
import ./notation { Move }

// The words that begin a command, with their lines of the help.
pub table Verb | usage: Str | purpose: Str {
  look         | "look"     | "see the octopus and all that it knows"
  undo         | "undo"     | "take back the last line of moves"
  restart      | "restart"  | "go back to the start of this muddle"
  muddle       | "muddle"   | "get a new muddle, with the same wriggles and tricks"
  help         | "help"     | "show this"
  quit         | "quit"     | "leave"
}

pub type Command = play(List<Move>) | look | undo | restart | muddle | help | quit

pub data BadUsage { verb: Verb }

// A line that doesn't begin with a verb is a sequence to play. A blank line asks for nothing.
pub fn parse(typed: Str) -> Command? {
  // Some keyboards curl an apostrophe.
  words = typed.lower_ascii().replace("’", "'").words().map(word => Text(word))
  first = try words.first()
  verb = Verb.from_name(first) else return :play(notation.parse(words.join(" ")))
  match (verb, words[1..]) {
    (:look, []) => :look
    (:undo, []) => :undo
    (:restart, []) => :restart
    (:muddle, []) => :muddle
    (:help, _) => :help
    (:quit, []) => :quit
    else => fail BadUsage { verb }
  }
}
