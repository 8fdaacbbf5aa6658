// Reads the screen, which is all that the paper knows of a game.
import ./model { Paper, Row, Step, Wriggle, done }

// A lesson as it's shown. Its first promise is the sleeve to fix, and the rest are those to keep.
pub data Lesson { promised: List<Int>, sequence: Text, description: Text, table: List<Text> }

// An aim that needs no set-up has an empty one.
pub data Aim { set_up: Text, trick: Text, put_back: Text, lesson: Lesson }

pub fn digits(text: Str) -> List<Int> {
  text.bytes.filter(b => b.is_digit()).map(b => Int(b - '0'))
}

pub fn read_opening(screen: [Text]) -> Paper {
  seed = screen[0].trim_prefix("EIGHT SLEEVES, ALL WRONG (seed ").trim_suffix(")")
  var paper = Paper { seed, row: read_row(screen) }
  for line in screen.filter(line => line.contains(" moves arms ")) {
    name = line.trim().cut(' ').0
    paper.steps_of[name] = [Step { wriggle: read_wriggle(line), is_backwards: false }]
  }

  paper
}

pub fn read_wriggle(description: Str) -> Wriggle {
  (arms, cuffs) = description.cut_text("turns")
  var hops = List<(Int, Int)>()
  for word in arms.words() {
    ring = digits(word)
    for at in 1..ring.size { hops.push((ring[at - 1], ring[at])) }
  }

  Wriggle { hops, cuffs: digits(cuffs else "") }
}

pub fn read_row(screen: [Text]) -> Row {
  cuffs = screen.first_where(line => line.starts_with("  cuff ")) else panic("no cuffs shown")
  arms = screen.first_where(line => line.starts_with("  arm ")) else panic("no arms shown")
  marks = cuffs.words().list()
  row = List.filled_by(8, at => digits(arms)[at] * (if marks[at + 1] == "###" { -1 } else { 1 }))
  expect digits(arms.words().filter(word => word.starts_with("*")).join("")) == done(row)
  expect arms.ends_with(" {done(row).size} of 8 done")
  row
}

pub fn read_lesson(reply: [Text]) -> Lesson { lesson_of(reply[0], reply[1].trim(), reply[2..]) }

pub fn read_aim(reply: [Text]) -> Aim {
  if not reply[1].starts_with("  set up:") {
    trick = part(reply[1], "trick:")
    return Aim { set_up: "", trick, put_back: "", lesson: lesson_of(reply[0], trick, reply[2..]) }
  }

  set_up = part(reply[1], "set up:")
  trick = part(reply[2], "trick:")
  put_back = part(reply[3], "put back:")
  lesson = lesson_of(reply[0], "{set_up} {trick} {put_back}", reply[4..])
  Aim { set_up, trick, put_back, lesson }
}

// Below the moves come a description, the table with its title, and a hint.
fn lesson_of(promise: Str, sequence: Str, below: [Text]) -> Lesson {
  table = below[2..below.size - 1]
  Lesson { promised: digits(promise), sequence, description: below[0], table }
}

fn part(line: Str, title: Str) -> Str {
  line.strip_prefix("  {title.pad_end(10)}") else panic("a part is missing")
}
