// What a player may do. Each action is typed into a real session, and its reply is checked.
import random
import ../session { Session }
import ./checks {
  check_aim, check_dealt_muddle, check_define, check_forget, check_look, check_play, check_restart,
  check_summary, check_teach, check_typed_muddle, check_undo, expect_refused,
}
import ./model { Paper, Row, SleeveNumber, Slip, properly_dressed, turn, ways_to_swap }
import ./reading { digits, read_row }

// A move picks from the names that are known by then, so tricks get built from tricks.
pub data Pick { name: u8, is_twice: Bool, is_backwards: Bool }

// With so few, a name is often given twice, or again after it has been forgotten.
pub type TrickName = tuck | fold | pleat

pub type Action =
  | play([Pick; 3])
  | play_latest
  | summarize([Pick; 4])
  | define(TrickName, [Pick; 2])
  | define_latest(TrickName)
  | forget(TrickName)
  | forget_wriggle
  | teach(SleeveNumber?)
  | take_lesson(SleeveNumber)
  | aim(TrickName?, SleeveNumber?)
  | aim_known(name: u8, SleeveNumber?)
  | misspell([Pick; 2])
  | undo
  | restart
  | muddle
  | type_muddle(seed: Int)

pub fn act(edit paper: Paper, edit session: Session, action: Action) {
  match action {
    :play(picks) => {
      sequence = write(paper, picks)
      check_play(edit paper, sequence, session.respond(sequence))
    }
    :play_latest => {
      reply = session.respond("do")
      sequence = paper.latest else return expect_refused(reply, "no moves")
      check_play(edit paper, sequence, reply)
    }
    :summarize(picks) => {
      sequence = write(paper, picks)
      check_summary(edit paper, sequence, session.respond("try {sequence}"))
    }
    :define(trick, picks) => {
      sequence = write(paper, picks)
      reply = session.respond("name {trick} = {sequence}")
      check_define(edit paper, trick.name, sequence, reply)
    }
    :define_latest(trick) => {
      reply = session.respond("name {trick}")
      sequence = paper.latest else return expect_refused(reply, "no moves")
      check_define(edit paper, trick.name, sequence, reply)
    }
    :forget(trick) => check_forget(edit paper, trick.name, session.respond("forget {trick}"))
    :forget_wriggle => {
      name = known_name(paper, 0)
      check_forget(edit paper, name, session.respond("forget {name}"))
    }
    :teach(some(sleeve)) => check_teach(edit paper, sleeve, session.respond("teach {sleeve}"))
    :teach(none) => check_teach(edit paper, none, session.respond("teach"))
    :take_lesson(sleeve) => {
      act(edit paper, edit session, :teach(sleeve))
      act(edit paper, edit session, :play_latest)
    }
    :aim(trick, sleeve) => {
      aim(edit paper, edit session, trick.map(chosen => Text(chosen.name)), sleeve)
    }
    :aim_known(name, sleeve) => aim(edit paper, edit session, known_name(paper, name), sleeve)
    :misspell(picks) => expect_refused(session.respond("{write(paper, picks)} hop"), "doesn't know")
    :undo => check_undo(edit paper, session.respond("undo"))
    :restart => check_restart(edit paper, session.respond("restart"))
    :muddle => check_dealt_muddle(edit paper, session.respond("muddle"))
    :type_muddle(seed) => {
      var rng = random.new(seed)
      while type_muddle(edit paper, edit session, random_row(edit rng)) is not none {
        check_look(paper, session.respond("look"))
      }
    }
  }
}

fn known_name(paper: Paper, pick: u8) -> Text {
  paper.steps_of.keys()[Int(pick) % paper.steps_of.size]
}

fn write(paper: Paper, picks: [Pick]) -> Text {
  words = picks.map(pick => {
    count = if pick.is_twice { "2" } else { "" }
    "{known_name(paper, pick.name)}{count}{if pick.is_backwards { "'" } else { "" }}"
  })

  words.join(" ")
}

fn aim(edit paper: Paper, edit session: Session, name: Text?, wanted: SleeveNumber?) {
  number = if wanted is some(sleeve) { "{sleeve}" } else { "" }
  check_aim(edit paper, name, wanted, session.respond("aim {name else ""} {number}"))
}

fn random_row(edit rng: random.Rng) -> Row {
  var row = copy properly_dressed
  rng.shuffle(edit row)
  if rng.below(8) == 0 { row[rng.below(8)] = row[0] }
  cuff_count = rng.between(0, 8)
  turn(edit row, rng.sample(properly_dressed, cuff_count))
  row
}

fn muddle_line(row: Row) -> Text {
  arms = row.map(arm => if arm < 0 { "#{-arm}#" } else { "{arm}" })
  "muddle {arms.join(" ")}"
}

// Returns the slip that the row was refused for. Any advice is tried on a copy of the session.
pub fn type_muddle(edit paper: Paper, edit session: Session, row: Row) -> Slip? {
  reply = session.respond(muddle_line(row))
  slip = try check_typed_muddle(edit paper, row, reply)
  if slip is :out_of_reach { follow_advice(paper, session, row, reply[0]) }
  slip
}

// The advice names the first swap that leaves no slip, and the game takes it.
fn follow_advice(paper: Paper, session: Session, row: Row, advice: Str) {
  (first, second) = paper.first_swap(row) else panic("no swap works")
  expect digits(advice) == [row[first].abs(), row[second].abs()]
  for swapped in ways_to_swap(row, first, second) {
    var advised = copy session
    expect read_row(advised.respond(muddle_line(swapped))) == swapped
  }
}
