// Checks each kind of reply against the paper, and makes the same change to the paper.
import ./model { Paper, Row, SleeveNumber, Slip, Step, after, done, name_in, properly_dressed }
import ./reading { Aim, Lesson, digits, read_aim, read_lesson, read_row, read_wriggle }

pub fn expect_refused(reply: [Text], reason: Str) {
  expect reply.size == 1 and reply[0].contains(reason)
}

pub fn check_play(edit paper: Paper, sequence: Str, reply: [Text]) {
  was_dressed = paper.row == properly_dressed
  paper.play(sequence)
  expect read_row(reply) == paper.row

  cheer = reply.first_where(line => line.contains("all right!"))
  expect (cheer is not none) == (paper.row == properly_dressed and not was_dressed)
  if cheer is some(line) { expect line.contains(" in {paper.move_count()} move") }
}

pub fn check_undo(edit paper: Paper, reply: [Text]) {
  sequence = paper.undo() else return expect_refused(reply, "nothing to undo")
  expect reply[0] == "Took back {sequence}." and read_row(reply) == paper.row
}

pub fn check_restart(edit paper: Paper, reply: [Text]) {
  paper.restart()
  expect read_row(reply) == paper.row
}

pub fn check_dealt_muddle(edit paper: Paper, reply: [Text]) {
  paper.start_on(read_row(reply))
  expect paper.slip_in(paper.row) is none
}

// Returns the slip that the row was refused for.
pub fn check_typed_muddle(edit paper: Paper, row: Row, reply: [Text]) -> Slip? {
  if paper.slip_in(row) is some(slip) {
    expect_refused(reply, reason_for(slip))
    return slip
  }

  expect read_row(reply) == row
  paper.start_on(row)
  none
}

table reason_for(slip: Slip) -> Str {
  :repeated_arm => "just one sleeve"
  :arm_at_home  => "the wrong sleeve"
  :cuff_count   => "two to six"
  :out_of_reach => "can't undo"
}

pub fn check_define(edit paper: Paper, name: Str, sequence: Str, reply: [Text]) {
  if paper.steps_of.has(name) { return expect_refused(reply, "already knows") }
  expect reply[1] == "  {name} = {sequence}"
  expect_described(reply[2], paper.spell(sequence))
  paper.define(name, sequence)
}

pub fn check_forget(edit paper: Paper, name: Str, reply: [Text]) {
  if not paper.steps_of.has(name) { return expect_refused(reply, "doesn't know") }
  if not paper.tricks.has(name) { return expect_refused(reply, "is a wriggle") }
  if paper.is_in_use(name) { return expect_refused(reply, "is part of") }
  expect reply == ["The octopus has forgotten \"{name}\"."]
  paper.forget(name)
}

// Each trick is listed as it was written, and does what that would do today. The seed comes last.
pub fn check_look(paper: Paper, screen: [Text]) {
  expect read_row(screen) == paper.row
  end = screen.size - 1
  expect screen[end] == "This is seed {paper.seed}."
  listed = screen[(screen.find("Your tricks:") else end - 1) + 1..end].chunks(2).list()
  expect listed.size == paper.tricks.size
  for at, name in paper.tricks.keys() {
    expect listed[at][0] == "  {name} = {paper.tricks[name]}"
    expect_described(listed[at][1], paper.spell(paper.tricks[name]))
  }
}

// Checks that the description is of just what the steps do.
fn expect_described(description: Str, steps: [Step]) {
  described = Step { wriggle: read_wriggle(description), is_backwards: false }
  expect after(properly_dressed, [described]) == after(properly_dressed, steps)
}

pub fn check_summary(edit paper: Paper, sequence: Str, summary: [Text]) {
  steps = paper.spell(sequence)
  expect_described(summary[0], steps)
  for line in summary[1..] {
    if line.starts_with("It leaves") {
      expect digits(line) == done(after(properly_dressed, steps))
    } else if line.strip_prefix("Done ") is some(rest) {
      (count, description) = rest.cut_text(" times, it ")
      times = count.to_int() else panic("no count")
      expect_described(description else "", List.filled(times, steps).join([]))
    } else {
      (fixed, spoiled) = line.cut_text("spoil")
      done_now = done(paper.row)
      done_then = done(after(paper.row, steps))
      expect digits(fixed) == done_then.filter(sleeve => not done_now.has(sleeve))
      expect digits(spoiled else "") == done_now.filter(sleeve => not done_then.has(sleeve))
    }
  }

  paper.latest = sequence
}

pub fn check_teach(edit paper: Paper, wanted: SleeveNumber?, reply: [Text]) {
  if paper.is_done(wanted) { return expect_refused_as_done(reply, wanted) }
  check_lesson(edit paper, wanted, read_lesson(reply))
}

// The paper takes "no set-up" on trust, and checks only that it changed nothing.
pub fn check_aim(edit paper: Paper, name: Text?, wanted: SleeveNumber?, reply: [Text]) {
  if name is some(given) and not paper.steps_of.has(given) {
    return expect_refused(reply, "doesn't know")
  }

  if paper.is_done(wanted) { return expect_refused_as_done(reply, wanted) }
  if name is none and paper.tricks.is_empty() { return expect_refused(reply, "no tricks") }
  if reply.size == 1 { return expect_refused(reply, "No set-up") }

  Aim { set_up, trick, put_back, lesson } = read_aim(reply)
  expect trick.words().count() == 1
  expect if name is some(given) {
    name_in(trick) == given
  } else {
    paper.tricks.has(name_in(trick))
  }

  expect set_up.words().all(word => not paper.tricks.has(name_in(word)))
  expect put_back == set_up.words().map(word => flipped(word)).reversed().join(" ")
  check_lesson(edit paper, wanted, lesson)
}

fn flipped(word: Str) -> Text {
  if word.ends_with("'") { word.trim_suffix("'") } else { "{word}'" }
}

fn expect_refused_as_done(reply: [Text], wanted: SleeveNumber?) {
  expect_refused(reply, if wanted is none { "Every sleeve is done" } else { "already done" })
}

fn check_lesson(edit paper: Paper, wanted: SleeveNumber?, lesson: Lesson) {
  Lesson { promised, sequence, description, table } = lesson
  expect not done(paper.row).has(promised[0]) and promised[1..] == done(paper.row)
  expect wanted is none or wanted == promised[0]
  expect promised.all(sleeve => done(after(paper.row, paper.spell(sequence))).has(sleeve))
  expect_described(description, paper.spell(sequence))
  check_table(paper, sequence, promised, table)
  paper.latest = sequence
}

// Under the sleeves' numbers, there's a line for now and one for each move.
fn check_table(paper: Paper, sequence: Str, arms: [Int], lines: [Text]) {
  words = sequence.words().list()
  expect lines.size == 2 + words.size
  expect_table_line(lines[0], lines[1], "now", paper.row, arms)
  var row = paper.row
  for at, word in words {
    row = after(row, paper.spell(word))
    expect_table_line(lines[0], lines[2 + at], word, row, arms)
  }
}

fn expect_table_line(heading: Str, line: Str, title: Str, row: Row, arms: [Int]) {
  expect line.words().first() == title
  for sleeve in properly_dressed {
    column = heading.find_bytes("|{sleeve}|") else panic("no such column")
    arm = row[sleeve - 1].abs()
    mark = if row[sleeve - 1] < 0 { "#" } else if arm == sleeve { "*" } else { " " }
    expect "{line} "[column..column + 3] == if arms.has(arm) { "{mark}{arm}{mark}" } else { " . " }
  }
}
