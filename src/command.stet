// What a typed line asks for.
import unicode
import ./aim { Request }
import ./arrangement { Arm, Arrangement, Sleeve, per_sleeve, sleeve_count }
import ./notation { Move }

// The words that begin a command, with their lines of the help.
pub table Verb | usage: Str            | purpose: Str {
  try          | "try MOVES"           | "hear what some moves would do, without doing them"
  do           | "do"                  | "do the latest moves: last tried, taught, aimed or done"
  name         | "name NAME = MOVES"   | "make a trick. \"name NAME\" names the latest moves"
  forget       | "forget NAME"         | "forget a trick"
  teach        | "teach [SLEEVE]"      | "learn to fix a sleeve and keep those that are done"
  aim          | "aim [NAME] [SLEEVE]" | "learn to fix a sleeve by setting up a trick"
  look         | "look"                | "see the octopus and all that it knows"
  undo         | "undo"                | "take back the last line of moves"
  restart      | "restart"             | "go back to the start of this muddle"
  muddle       | "muddle [ARMS]"       | "get a new muddle, with the same wriggles and tricks"
  help         | "help"                | "show this"
  quit         | "quit"                | "leave"
}

pub type Command =
  | play(List<Move>)
  | play_latest
  | summarize(List<Move>)
  | define(name: Text, moves: List<Move>)
  | define_latest(name: Text)
  | forget(name: Text)
  | teach(Sleeve?)
  | aim(Request)
  | look
  | undo
  | restart
  | muddle
  | muddle_as(Arrangement)
  | help
  | quit

pub type CommandError =
  | bad_usage(Verb)
  | bad_name(word: Text)
  | bad_sleeve
  | bad_arms
  | repeated_arm

// A line that doesn't begin with a verb is a sequence to play. A blank line asks for nothing.
pub fn parse(line: Str) -> Command? {
  plain = normalized(line)
  words = unicode.words(plain)
  first = try words.first()
  verb = Verb.from_name(first) else return :play(notation.parse(words))
  match (verb, words[1..]) {
    (:try, [_, ..]) => :summarize(notation.parse(words[1..]))
    (:do, []) => :play_latest
    (:do, _) => :play(notation.parse(words[1..]))
    (:name, [name]) => :define_latest(trick_name(name))
    (:name, [name, "=", _, ..]) => :define(trick_name(name), notation.parse(words[3..]))
    (:forget, [name]) => :forget(trick_name(name))
    (:teach, []) => :teach(none)
    (:teach, [number]) => :teach(sleeve_numbered(number))
    (:aim, []) => :aim(Request {})
    (:aim, [number]) if number[0].is_digit() => :aim(Request { sleeve: sleeve_numbered(number) })
    (:aim, [name]) if notation.is_name(name) => :aim(Request { name })
    (:aim, [name, number]) if notation.is_name(name) => {
      :aim(Request { name, sleeve: sleeve_numbered(number) })
    }
    (:look, []) => :look
    (:undo, []) => :undo
    (:restart, []) => :restart
    (:muddle, []) => :muddle
    (:muddle, _) => :muddle_as(arrangement_in(words[1..]))
    (:help, _) => :help
    (:quit, []) => :quit
    else => fail CommandError.bad_usage(verb)
  }
}

fn normalized(line: Str) -> Text {
  // Some keyboards curl an apostrophe, one way or the other.
  straight = line.lower_ascii().replace("’", "'").replace("‘", "'")

  // An "=" is always a word of its own, so that "name tuck=jig" needs no spaces.
  straight.replace("=", " = ")
}

fn sleeve_numbered(word: Str) -> Sleeve {
  number = word.parse_digits(10) else fail CommandError.bad_sleeve
  Sleeve.of(number - 1) else fail CommandError.bad_sleeve
}

fn arrangement_in(words: [Str]) -> Arrangement {
  claim if succeeds {
    words.size == sleeve_count and every sleeve in 0..sleeve_count {
      spells(words[sleeve].bytes, result.arm_in[sleeve], result.is_inside_out[sleeve])
    }
  }

  if words.size != sleeve_count { fail CommandError.bad_arms }
  arms = words.map(word => arm_written(word))
  is_inside_out = per_sleeve(sleeve => words[sleeve].has('#'))
  Arrangement.of(per_sleeve(sleeve => arms[sleeve]), is_inside_out)
    else fail CommandError.repeated_arm
}

// An arm is one digit, with a mark on either side or both if its sleeve is inside out.
spec fn spells(word: [u8], arm: Arm, is_inside_out: Bool) -> Bool {
  digit = u8('1' + arm)
  if is_inside_out {
    word == ['#', digit, '#'] or word == ['#', digit] or word == [digit, '#']
  } else {
    word == [digit]
  }
}

fn arm_written(word: Str) -> Arm {
  claim if succeeds { spells(word.bytes, result, word.has('#')) }

  [digit] = word.trim_prefix("#").trim_suffix("#").bytes else fail CommandError.bad_arms
  Arm.of(Int(digit) - '1') else fail CommandError.bad_arms
}

// A trick that was named after a verb couldn't begin a line.
fn trick_name(word: Str) -> Text {
  if not notation.is_name(word) or Verb.from_name(word) is not none {
    fail CommandError.bad_name(word)
  }

  word
}
