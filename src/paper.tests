// Plays whole games against pencil and paper. The paper knows only what the screen has shown, moves
// one wriggle at a time by the rules in the help, and calls none of the game's logic.
import random
import ./session { Session }

// The arm in each sleeve, from 1 to 8. It's negative if the sleeve is inside out.
type Row = List<Int>

const properly_dressed: Row = [1, 2, 3, 4, 5, 6, 7, 8]

// What "moves arms 1>4>6>1, then turns cuff 4" says, as pairs of sleeves and a list of cuffs.
data Wriggle { hops: List<(Int, Int)>, cuffs: List<Int> }

data Step { wriggle: Wriggle, is_backwards: Bool }

data Turn { sequence: Text, before: Row }

type Paper {
  seed: Text,
  row: Row,
  turns: List<Turn> = [],
  steps_of: Map<Text, List<Step>> = Map(),
  tricks: Map<Text, Text> = Map(),  // How each was written, from the oldest.
  latest: Text? = none,
}

fn digits(text: Str) -> List<Int> { text.bytes.filter(b => b.is_digit()).map(b => Int(b - '0')) }

fn read_wriggle(description: Str) -> Wriggle {
  (arms, cuffs) = description.cut_text("turns")
  var hops = List<(Int, Int)>()
  for word in arms.words() {
    ring = digits(word)
    for at in 1..ring.size { hops.push((ring[at - 1], ring[at])) }
  }

  Wriggle { hops, cuffs: digits(cuffs else "") }
}

fn read_row(screen: [Text]) -> Row {
  cuffs = screen.first_where(line => line.starts_with("  cuff ")) else panic("no cuffs shown")
  arms = screen.first_where(line => line.starts_with("  arm ")) else panic("no arms shown")
  marks = cuffs.words().list()
  row = List.filled_by(8, at => digits(arms)[at] * (if marks[at + 1] == "###" { -1 } else { 1 }))
  expect digits(arms.words().filter(word => word.starts_with("*")).join("")) == done(row)
  expect arms.ends_with(" {done(row).size} of 8 done")
  row
}

fn after(start: Row, steps: [Step]) -> Row {
  var row = start
  for Step { wriggle, is_backwards } in steps {
    if is_backwards { turn(edit row, wriggle.cuffs) }
    before = copy row
    for (from, to) in wriggle.hops {
      if is_backwards { row[from - 1] = before[to - 1] } else { row[to - 1] = before[from - 1] }
    }

    if not is_backwards { turn(edit row, wriggle.cuffs) }
  }

  row
}

fn turn(edit row: Row, cuffs: [Int]) {
  for cuff in cuffs { row[cuff - 1] = -row[cuff - 1] }
}

fn done(row: Row) -> List<Int> { properly_dressed.filter(sleeve => row[sleeve - 1] == sleeve) }

fn Paper.new(screen: [Text]) -> Paper {
  seed = screen[0].trim_prefix("EIGHT SLEEVES, ALL WRONG (seed ").trim_suffix(")")
  var paper = Paper { seed, row: read_row(screen) }
  for line in screen.filter(line => line.contains(" moves arms ")) {
    name = line.trim().cut(' ').0
    paper.steps_of[name] = [Step { wriggle: read_wriggle(line), is_backwards: false }]
  }

  paper
}

fn name_in(word: Str) -> Str { word.trim_chars(ascii_set("0123456789'")) }

fn uses_name(sequence: Str, name: Str) -> Bool {
  sequence.words().any(word => name_in(word) == name)
}

fn Paper.spell(self, sequence: Str) -> List<Step> {
  var steps = List<Step>()
  for word in sequence.words() {
    name = name_in(word)
    var once = copy @steps_of[name]
    if word.ends_with("'") {
      once = once.reversed().map(step => Step { ..step, is_backwards: not step.is_backwards })
    }

    times = word.trim_prefix(name).trim_suffix("'").to_int() else 1
    for _ in 0..times { steps.extend(once) }
  }

  steps
}

fn Paper.play(edit self, sequence: Str, reply: [Text]) {
  was_dressed = @row == properly_dressed
  @turns.push(Turn { sequence, before: @row })
  @row = after(@row, @spell(sequence))
  @latest = sequence
  expect read_row(reply) == @row

  cheer = reply.first_where(line => line.contains("all right!"))
  expect (cheer is not none) == (@row == properly_dressed and not was_dressed)
  if cheer is some(line) {
    expect line.contains(" in {@turns.sum(turn => turn.sequence.words().count())} move")
  }
}

fn expect_refused(reply: [Text], reason: Str) {
  expect reply.size == 1 and reply[0].contains(reason)
}

fn Paper.define(edit self, name: Str, sequence: Str, reply: [Text]) {
  if @steps_of.has(name) { return expect_refused(reply, "already knows") }
  expect reply[1] == "  {name} = {sequence}"
  expect_described(reply[2], @spell(sequence))
  @steps_of[name] = @spell(sequence)
  @tricks[name] = sequence
}

fn Paper.forget(edit self, name: Str, reply: [Text]) {
  if not @steps_of.has(name) { return expect_refused(reply, "doesn't know") }
  if not @tricks.has(name) { return expect_refused(reply, "is a wriggle") }
  if @tricks.any((_, sequence) => uses_name(sequence, name)) {
    return expect_refused(reply, "is part of")
  }

  expect reply == ["The octopus has forgotten \"{name}\"."]
  @steps_of.retain((known, _) => known != name)
  @tricks.retain((known, _) => known != name)
  if uses_name(@latest else "", name) { @latest = none }
}

// Each trick is listed as it was written, and does what that would do today. The seed comes last.
fn Paper.check_look(self, screen: [Text]) {
  expect read_row(screen) == @row
  end = screen.size - 1
  expect screen[end] == "This is seed {@seed}."
  listed = screen[(screen.find("Your tricks:") else end - 1) + 1..end].chunks(2).list()
  expect listed.size == @tricks.size
  for at, name in @tricks.keys() {
    expect listed[at][0] == "  {name} = {@tricks[name]}"
    expect_described(listed[at][1], @spell(@tricks[name]))
  }
}

// Checks that the description is of just what the steps do.
fn expect_described(description: Str, steps: [Step]) {
  described = Step { wriggle: read_wriggle(description), is_backwards: false }
  expect after(properly_dressed, [described]) == after(properly_dressed, steps)
}

fn Paper.check_summary(self, sequence: Str, summary: [Text]) {
  steps = @spell(sequence)
  expect_described(summary[0], steps)
  for line in summary[1..] {
    if line.starts_with("It leaves") {
      expect digits(line) == done(after(properly_dressed, steps))
    } else if line.strip_prefix("Done ") is some(rest) {
      (count, description) = rest.cut_text(" times, it ")
      times = count.to_int() else panic("no count")
      expect_described(description else "", List.filled(times, steps).join([]))
    } else {
      (fixed, spoiled) = line.cut_text("spoil")
      done_now = done(@row)
      done_then = done(after(@row, steps))
      expect digits(fixed) == done_then.filter(sleeve => not done_now.has(sleeve))
      expect digits(spoiled else "") == done_now.filter(sleeve => not done_then.has(sleeve))
    }
  }
}

// A lesson as it's shown. Its first promise is the sleeve to fix, and the rest are those to keep.
data Lesson { promised: List<Int>, sequence: Text, description: Text, table: List<Text> }

// An aim that needs no set-up has an empty one.
data Aim { set_up: Text, trick: Text, put_back: Text, lesson: Lesson }

fn read_lesson(reply: [Text]) -> Lesson { lesson_of(reply[0], reply[1].trim(), reply[2..]) }

fn read_aim(reply: [Text]) -> Aim {
  if not reply[1].starts_with("  set up:") {
    trick = part(reply[1], "trick:")
    return Aim { set_up: "", trick, put_back: "", lesson: lesson_of(reply[0], trick, reply[2..]) }
  }

  set_up = part(reply[1], "set up:")
  trick = part(reply[2], "trick:")
  put_back = part(reply[3], "put back:")
  lesson = lesson_of(reply[0], "{set_up} {trick} {put_back}", reply[4..])
  Aim { set_up, trick, put_back, lesson }
}

// Below the moves come a description, the table with its title, and a hint.
fn lesson_of(promise: Str, sequence: Str, below: [Text]) -> Lesson {
  table = below[2..below.size - 1]
  Lesson { promised: digits(promise), sequence, description: below[0], table }
}

// With no sleeve in particular, all of them have to be done.
fn Paper.is_done(self, wanted: SleeveNumber?) -> Bool {
  if wanted is some(sleeve) { done(@row).has(sleeve) } else { @row == properly_dressed }
}

fn expect_refused_as_done(reply: [Text], wanted: SleeveNumber?) {
  expect_refused(reply, if wanted is none { "Every sleeve is done" } else { "already done" })
}

fn Paper.check_teach(edit self, wanted: SleeveNumber?, reply: [Text]) {
  if @is_done(wanted) { return expect_refused_as_done(reply, wanted) }
  @check_lesson(wanted, read_lesson(reply))
}

// The paper takes "no set-up" on trust, and checks only that it changed nothing.
fn Paper.check_aim(edit self, name: Text?, wanted: SleeveNumber?, reply: [Text]) {
  if name is some(given) and not @steps_of.has(given) {
    return expect_refused(reply, "doesn't know")
  }

  if @is_done(wanted) { return expect_refused_as_done(reply, wanted) }
  if name is none and @tricks.is_empty() { return expect_refused(reply, "no tricks") }
  if reply.size == 1 { return expect_refused(reply, "No set-up") }

  Aim { set_up, trick, put_back, lesson } = read_aim(reply)
  expect trick.words().count() == 1
  expect if name is some(given) { name_in(trick) == given } else { @tricks.has(name_in(trick)) }
  expect set_up.words().all(word => not @tricks.has(name_in(word)))
  expect put_back == set_up.words().map(word => flipped(word)).reversed().join(" ")
  @check_lesson(wanted, lesson)
}

fn Paper.check_lesson(edit self, wanted: SleeveNumber?, lesson: Lesson) {
  Lesson { promised, sequence, description, table } = lesson
  expect not done(@row).has(promised[0]) and promised[1..] == done(@row)
  expect wanted is none or wanted == promised[0]
  expect promised.all(sleeve => done(after(@row, @spell(sequence))).has(sleeve))
  expect_described(description, @spell(sequence))
  @check_table(sequence, promised, table)
  @latest = sequence
}

fn part(line: Str, title: Str) -> Str {
  line.strip_prefix("  {title.pad_end(10)}") else panic("a part is missing")
}

fn flipped(word: Str) -> Text {
  if word.ends_with("'") { word.trim_suffix("'") } else { "{word}'" }
}

// Under the sleeves' numbers, there's a line for now and one for each move.
fn Paper.check_table(self, sequence: Str, arms: [Int], lines: [Text]) {
  words = sequence.words().list()
  expect lines.size == 2 + words.size
  expect_table_line(lines[0], lines[1], "now", @row, arms)
  var row = @row
  for at, word in words {
    row = after(row, @spell(word))
    expect_table_line(lines[0], lines[2 + at], word, row, arms)
  }
}

fn expect_table_line(heading: Str, line: Str, title: Str, row: Row, arms: [Int]) {
  expect line.words().first() == title
  for sleeve in properly_dressed {
    column = heading.find_bytes("|{sleeve}|") else panic("no such column")
    arm = row[sleeve - 1].abs()
    mark = if row[sleeve - 1] < 0 { "#" } else if arm == sleeve { "*" } else { " " }
    expect "{line} "[column..column + 3] == if arms.has(arm) { "{mark}{arm}{mark}" } else { " . " }
  }
}

// A move picks from the names that are known by then, so tricks get built from tricks.
data Pick { name: u8, is_twice: Bool, is_backwards: Bool }

type SleeveNumber = Int where 1 <= it <= 8

// With so few, a name is often given twice, or again after it has been forgotten.
type TrickName = tuck | fold | pleat

type Action =
  | play([Pick; 3])
  | play_latest
  | summarize([Pick; 4])
  | define(TrickName, [Pick; 2])
  | define_latest(TrickName)
  | forget(TrickName)
  | forget_wriggle
  | teach(SleeveNumber?)
  | take_lesson(SleeveNumber)
  | aim(TrickName?, SleeveNumber?)
  | aim_known(name: u8, SleeveNumber?)
  | misspell([Pick; 2])
  | undo
  | restart
  | muddle
  | type_muddle(seed: Int)

fn Paper.write(self, picks: [Pick]) -> Text {
  names = @steps_of.keys()
  words = picks.map(pick => {
    count = if pick.is_twice { "2" } else { "" }
    "{names[Int(pick.name) % names.size]}{count}{if pick.is_backwards { "'" } else { "" }}"
  })

  words.join(" ")
}

fn Paper.aim(edit self, edit session: Session, name: Text?, wanted: SleeveNumber?) {
  number = if wanted is some(sleeve) { "{sleeve}" } else { "" }
  @check_aim(name, wanted, session.respond("aim {name else ""} {number}"))
}

fn random_row(edit rng: random.Rng) -> Row {
  var row = copy properly_dressed
  rng.shuffle(edit row)
  if rng.below(8) == 0 { row[rng.below(8)] = row[0] }
  cuff_count = rng.between(0, 8)
  turn(edit row, rng.sample(properly_dressed, cuff_count))
  row
}

fn muddle_line(row: Row) -> Text {
  arms = row.map(arm => if arm < 0 { "#{-arm}#" } else { "{arm}" })
  "muddle {arms.join(" ")}"
}

// Why a typed row isn't taken as a muddle.
type Slip = repeated_arm | arm_at_home | cuff_count | out_of_reach

table reason_for(slip: Slip) -> Str {
  :repeated_arm => "just one sleeve"
  :arm_at_home  => "the wrong sleeve"
  :cuff_count   => "two to six"
  :out_of_reach => "can't undo"
}

// Returns whether the row was taken.
fn Paper.type_muddle(edit self, edit session: Session, row: Row) -> Bool {
  reply = session.respond(muddle_line(row))
  if @slip_in(row) is some(slip) {
    expect_refused(reply, reason_for(slip))
    if slip is :out_of_reach { @check_advice(session, row, reply[0]) }
    return false
  }

  expect read_row(reply) == row
  @row = row
  @turns.clear()
  true
}

// The advice names the first swap that leaves no slip, and the game takes it.
fn Paper.check_advice(self, session: Session, row: Row, advice: Str) {
  (first, second) = @first_swap(row) else panic("no swap works")
  expect digits(advice) == [row[first].abs(), row[second].abs()]
  for swapped in ways_to_swap(row, first, second) {
    var advised = copy session
    expect read_row(advised.respond(muddle_line(swapped))) == swapped
  }
}

// The first two places in the row whose swap leaves no slip.
fn Paper.first_swap(self, row: Row) -> (Int, Int)? {
  for first in 0..8 {
    for second in first + 1..8 {
      swaps = ways_to_swap(row, first, second)
      if swaps.all(swapped => @slip_in(swapped) is none) { return (first, second) }
    }
  }

  none
}

// The marks may move with the arms, or stay in place.
fn ways_to_swap(row: Row, first: Int, second: Int) -> List<Row> {
  var moved = copy row
  moved.swap(first, second)
  [moved, List.filled_by(8, at => moved[at].abs() * row[at].sign())]
}

fn Paper.slip_in(self, row: Row) -> Slip? {
  if row.map(arm => arm.abs()).sorted() != properly_dressed { return :repeated_arm }
  if properly_dressed.any(sleeve => row[sleeve - 1].abs() == sleeve) { return :arm_at_home }
  if row.count(arm => arm < 0) is not 2..=6 { return :cuff_count }

  // Doing a wriggle twice evens out both of its counts, so it's enough to try each once or never.
  var reached: List<Row> = [properly_dressed]
  for name, steps in @steps_of {
    if not @tricks.has(name) { reached += reached.map(from => after(from, steps)) }
  }

  if reached.any(other => odd_counts(other) == odd_counts(row)) { none } else { :out_of_reach }
}

// Whether dressing the octopus by hand takes an odd number of swaps, and of turns of a cuff.
fn odd_counts(row: Row) -> (Bool, Bool) {
  var arms = row.map(arm => arm.abs()), swaps = 0
  while properly_dressed.find_where(sleeve => arms[sleeve - 1] != sleeve) is some(at) {
    arms.swap(at, arms[at] - 1)
    swaps += 1
  }

  (swaps % 2 == 1, row.count(arm => arm < 0) % 2 == 1)
}

fn Paper.act(edit self, edit session: Session, action: Action) {
  match action {
    :play(picks) => @play(@write(picks), session.respond(@write(picks)))
    :play_latest => {
      reply = session.respond("do")
      if @latest is some(sequence) {
        @play(sequence, reply)
      } else {
        expect_refused(reply, "no moves")
      }
    }
    :summarize(picks) => {
      @check_summary(@write(picks), session.respond("try {@write(picks)}"))
      @latest = @write(picks)
    }
    :define(trick, picks) => {
      @define(trick.name, @write(picks), session.respond("name {trick} = {@write(picks)}"))
    }
    :define_latest(trick) => {
      reply = session.respond("name {trick}")
      if @latest is some(sequence) {
        @define(trick.name, sequence, reply)
      } else {
        expect_refused(reply, "no moves")
      }
    }
    :forget(trick) => @forget(trick.name, session.respond("forget {trick}"))
    :forget_wriggle => @forget(@steps_of.keys()[0], session.respond("forget {@steps_of.keys()[0]}"))
    :teach(some(sleeve)) => @check_teach(sleeve, session.respond("teach {sleeve}"))
    :teach(none) => @check_teach(none, session.respond("teach"))
    :take_lesson(sleeve) => {
      @act(edit session, :teach(sleeve))
      @act(edit session, :play_latest)
    }
    :aim(trick, sleeve) => @aim(edit session, trick.map(chosen => Text(chosen.name)), sleeve)
    :aim_known(name, sleeve) => {
      @aim(edit session, @steps_of.keys()[Int(name) % @steps_of.size], sleeve)
    }
    :misspell(picks) => expect_refused(session.respond("{@write(picks)} hop"), "doesn't know")
    :undo => {
      reply = session.respond("undo")
      turn = @turns.pop() else return expect_refused(reply, "nothing to undo")
      @row = turn.before
      expect reply[0] == "Took back {turn.sequence}." and read_row(reply) == @row
    }
    :restart => {
      if @turns.first() is some(turn) { @row = turn.before }
      @turns.clear()
      expect read_row(session.respond("restart")) == @row
    }
    :muddle => {
      @row = read_row(session.respond("muddle"))
      @turns.clear()
      expect @slip_in(@row) is none
    }
    :type_muddle(seed) => {
      var rng = random.new(seed)
      while not @type_muddle(edit session, random_row(edit rng)) {
        @check_look(session.respond("look"))
      }
    }
  }
}

// Takes the actions, and then lessons until the game is won.
fn check_game(seed: Int, actions: [Action]) {
  var session = Session.new(seed), paper = Paper.new(session.welcome())
  expect paper.slip_in(paper.row) is none
  for action in actions {
    paper.act(edit session, action)
    paper.check_look(session.respond("look"))
  }

  while paper.row != properly_dressed {
    paper.act(edit session, :teach(none))
    paper.act(edit session, :play_latest)
  }

  paper.act(edit session, :teach(none))
}

test "the screen agrees with the paper, and lessons finish any game" (
  seed: Int,
  actions: [Action; 20],
) {
  check_game(seed, actions)
}

test "a lesson is kept as a trick, built on, forgotten and replaced" {
  wriggle = Pick { name: 0, is_twice: false, is_backwards: false }
  trick = Pick { name: 4, is_twice: true, is_backwards: true }  // Seed 7 deals four wriggles.
  check_game(7, [
    :define_latest(:tuck),
    :play_latest,
    :take_lesson(2),
    :teach(2),
    :teach(5),
    :define_latest(:tuck),
    :define_latest(:tuck),
    :define(:fold, [trick, wriggle]),
    :forget(:tuck),
    :forget(:fold),
    :forget(:fold),
    :forget_wriggle,
    :play([wriggle, trick, trick]),
    :forget(:tuck),
    :define(:tuck, [wriggle, wriggle]),
    :play_latest,
    :undo,
  ])
}

test "tricks are aimed, done, kept and aimed again" {
  check_game(each(7, 12, 1833), [
    :aim(none, none),
    :aim(:tuck, none),
    :aim_known(0, 5),
    :define_latest(:tuck),
    :play_latest,
    :aim(:tuck, 5),
    :aim(:tuck, 1),
    :define_latest(:fold),
    :play_latest,
    :aim(none, none),
    :play_latest,
    :undo,
    :forget(:tuck),
  ])
}

test "with each of many hands, a typed muddle is restarted and won" {
  wriggle = Pick { name: 0, is_twice: false, is_backwards: false }
  seed = each(0..20)
  check_game(seed, [:play([wriggle; 3]), :type_muddle(seed), :undo, :play_latest, :restart])
}

test "whatever the hand and the muddle, the swap that's advised is taken" (seed: Int) {
  var rng = random.new(seed)

  // Most hands reach everything, so draw until there's something to advise.
  loop {
    var session = Session.new(rng.below(1_000_000)), paper = Paper.new(session.welcome())
    var row = copy paper.row
    rng.shuffle(edit row)
    if paper.slip_in(row) != Slip.out_of_reach { continue }
    expect not paper.type_muddle(edit session, row)
    return
  }
}
