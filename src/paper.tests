// Plays whole games against pencil and paper. The paper knows only what the screen has shown, moves
// one wriggle at a time by the rules in the help, and calls none of the game's logic.
import ./session { Session }

// The arm in each sleeve, from 1 to 8. It's negative if the sleeve is inside out.
type Row = List<Int>

const properly_dressed: Row = [1, 2, 3, 4, 5, 6, 7, 8]

// What "moves arms 1>4>6>1, then turns cuff 4" says, as pairs of sleeves and a list of cuffs.
data Wriggle { hops: List<(Int, Int)>, cuffs: List<Int> }

data Step { wriggle: Wriggle, is_backwards: Bool }

type Paper { row: Row, earlier: List<Row> = [], steps_of: Map<Text, List<Step>> = Map() }

fn digits(text: Str) -> List<Int> { text.bytes.filter(b => b.is_digit()).map(b => Int(b - '0')) }

fn read_wriggle(description: Str) -> Wriggle {
  (arms, cuffs) = description.cut_text("turns")
  var hops = List<(Int, Int)>()
  for word in arms.words() {
    ring = digits(word)
    for at in 1..ring.size { hops.push((ring[at - 1], ring[at])) }
  }

  Wriggle { hops, cuffs: digits(cuffs else "") }
}

fn read_row(screen: [Text]) -> Row {
  cuffs = screen.first_where(line => line.starts_with("  cuff ")) else panic("no cuffs shown")
  arms = screen.first_where(line => line.starts_with("  arm ")) else panic("no arms shown")
  marks = cuffs.words().list()
  List.filled_by(8, at => digits(arms)[at] * (if marks[at + 1] == "###" { -1 } else { 1 }))
}

fn after(start: Row, steps: [Step]) -> Row {
  var row = start
  for Step { wriggle, is_backwards } in steps {
    if is_backwards { turn(edit row, wriggle.cuffs) }
    before = copy row
    for (from, to) in wriggle.hops {
      if is_backwards { row[from - 1] = before[to - 1] } else { row[to - 1] = before[from - 1] }
    }

    if not is_backwards { turn(edit row, wriggle.cuffs) }
  }

  row
}

fn turn(edit row: Row, cuffs: [Int]) {
  for cuff in cuffs { row[cuff - 1] = -row[cuff - 1] }
}

fn done(row: Row) -> List<Int> { properly_dressed.filter(sleeve => row[sleeve - 1] == sleeve) }

fn Paper.new(screen: [Text]) -> Paper {
  var paper = Paper { row: read_row(screen) }
  for line in screen.filter(line => line.contains(" moves arms ")) {
    name = line.trim().cut(' ').0
    paper.steps_of[name] = [Step { wriggle: read_wriggle(line), is_backwards: false }]
  }

  paper
}

fn Paper.spell(self, sequence: Str) -> List<Step> {
  var steps = List<Step>()
  for word in sequence.words() {
    name = word.trim_chars(ascii_set("0123456789'"))
    var once = copy @steps_of[name]
    if word.ends_with("'") {
      once = once.reversed().map(step => Step { ..step, is_backwards: not step.is_backwards })
    }

    times = word.trim_prefix(name).trim_suffix("'").to_int() else 1
    for _ in 0..times { steps.extend(once) }
  }

  steps
}

fn Paper.play(edit self, sequence: Str) {
  @earlier.push(@row)
  @row = after(@row, @spell(sequence))
}

// Checks that the description is of just what the steps do.
fn expect_described(description: Str, steps: [Step]) {
  described = Step { wriggle: read_wriggle(description), is_backwards: false }
  expect after(properly_dressed, [described]) == after(properly_dressed, steps)
}

fn Paper.check_summary(self, sequence: Str, summary: [Text]) {
  steps = @spell(sequence)
  expect_described(summary[0], steps)
  for line in summary[1..] {
    if line.starts_with("It leaves") {
      expect digits(line) == done(after(properly_dressed, steps))
    } else if line.strip_prefix("Done ") is some(rest) {
      (count, description) = rest.cut_text(" times, it ")
      times = count.to_int() else panic("no count")
      expect_described(description else "", List.filled(times, steps).join([]))
    } else {
      (fixed, spoiled) = line.cut_text("spoil")
      done_now = done(@row)
      done_then = done(after(@row, steps))
      expect digits(fixed) == done_then.filter(sleeve => not done_now.has(sleeve))
      expect digits(spoiled else "") == done_now.filter(sleeve => not done_then.has(sleeve))
    }
  }
}

fn Paper.take_lesson(edit self, edit session: Session, request: Str) {
  lesson = session.respond(request)
  promised = digits(lesson[0])
  expect not done(@row).has(promised[0]) and promised[1..] == done(@row)
  expect digits(request).all(sleeve => sleeve == promised[0])
  expect_described(lesson[2], @spell(lesson[1]))
  @play(lesson[1])
  expect read_row(session.respond("do")) == @row
  expect promised.all(sleeve => done(@row).has(sleeve))
}

// A move picks from the names that are known by then, so tricks get built from tricks.
data Pick { name: u8, is_twice: Bool, is_backwards: Bool }

type SleeveNumber = Int where 1 <= it <= 8

type Action =
  | play([Pick; 3])
  | summarize([Pick; 4])
  | define([Pick; 2])
  | teach(SleeveNumber)
  | undo
  | restart
  | muddle

fn Paper.write(self, picks: [Pick]) -> Text {
  names = @steps_of.keys()
  words = picks.map(pick => {
    count = if pick.is_twice { "2" } else { "" }
    "{names[Int(pick.name) % names.size]}{count}{if pick.is_backwards { "'" } else { "" }}"
  })

  words.join(" ")
}

fn Paper.act(edit self, edit session: Session, action: Action) {
  match action {
    :play(picks) => {
      @play(@write(picks))
      expect read_row(session.respond(@write(picks))) == @row
    }
    :summarize(picks) => @check_summary(@write(picks), session.respond("try {@write(picks)}"))
    :define(picks) => {
      name = "t".repeat(@steps_of.size)
      sequence = @write(picks)
      expect_described(session.respond("name {name} = {sequence}")[2], @spell(sequence))
      @steps_of[name] = @spell(sequence)
    }
    :teach(sleeve) => if not done(@row).has(sleeve) { @take_lesson(edit session, "teach {sleeve}") }
    :undo => {
      _ = session.respond("undo")
      if @earlier.pop() is some(row) { @row = row }
    }
    :restart => {
      _ = session.respond("restart")
      if @earlier.first() is some(row) { @row = row }
      @earlier.clear()
    }
    :muddle => {
      @row = read_row(session.respond("muddle"))
      @earlier.clear()
      expect_muddled(@row)
    }
  }
}

fn expect_muddled(row: Row) {
  expect row.map(arm => arm.abs()).sorted() == properly_dressed
  expect properly_dressed.all(sleeve => row[sleeve - 1].abs() != sleeve)
  expect row.count(arm => arm < 0) >= 2
}

test "the screen agrees with the paper, and lessons finish any game" (
  seed: Int,
  actions: [Action; 12],
) {
  var session = Session.new(seed), paper = Paper.new(session.welcome())
  expect_muddled(paper.row)
  for action in actions {
    paper.act(edit session, action)
    expect read_row(session.respond("look")) == paper.row
  }

  while paper.row != properly_dressed { paper.take_lesson(edit session, "teach") }
}
