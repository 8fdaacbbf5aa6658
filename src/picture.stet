// Draws the octopus in its cardigan.
import ./arrangement { Arm, Arrangement, Sleeve, all_sleeves }
import ./summary { label }

const title_width = 7
const row_width = 47

data Face { eyes: Str, mouth: Str }

table face(done_count: Int) -> Face {
  0     => Face { eyes: "@    @", mouth: "~~~~" }
  1..=3 => Face { eyes: "o    O", mouth: ".--." }
  4..=5 => Face { eyes: "o    o", mouth: "----" }
  6..=7 => Face { eyes: "o    o", mouth: "'--'" }
  else  => Face { eyes: "^    ^", mouth: `\__/` }
}

pub fn octopus(position: Arrangement) -> List<Text> {
  Face { eyes, mouth } = face(position.done_sleeves().size)
  head: List<Text> = [
    `                       .--------.`,
    "                      /  {eyes}  \\",
    "                      \\   {mouth}   /",
    `          .----.----.--'-.-oo-.-'--.----.----.`,
  ]

  tips = `         _)   _)   _)   _)    (_   (_   (_   (_`
  head + sleeves(position) + [tips]
}

// The part of the picture that a player needs after each move.
pub fn sleeves(position: Arrangement) -> List<Text> {
  done = position.done_sleeves().size
  [
    sleeve_numbers("sleeve"),
    row("cuff", sleeve => if position.is_inside_out[sleeve] { "###" } else { "|_|" }),
    row("arm", sleeve => arm(position, sleeve)).pad_end(row_width) + "   {done} of 8 done",
  ]
}

// Follows some arms through a sequence, with a row for each titled position.
pub fn journey(stops: [(Text, Arrangement)], arms: [Arm]) -> List<Text> {
  width = max(title_width, stops.map(((title, _)) => title.size + 1).max() else 0)
  rows = stops.map(((title, position)) => {
    row(title.pad_end(width), sleeve => followed_arm(position, sleeve, arms))
  })

  [sleeve_numbers("sleeve".pad_end(width))] + rows
}

fn followed_arm(position: Arrangement, sleeve: Sleeve, arms: [Arm]) -> Text {
  if not arms.has(position.arm_in[sleeve]) { return " . " }
  if position.is_inside_out[sleeve] { return "#{label(position.arm_in[sleeve])}#" }
  arm(position, sleeve)
}

fn sleeve_numbers(title: Str) -> Text { row(title, sleeve => "|{label(sleeve)}|") }

fn arm(position: Arrangement, sleeve: Sleeve) -> Text {
  number = label(position.arm_in[sleeve])
  if position.is_done(sleeve) { "*{number}*" } else { " {number} " }
}

fn row(title: Str, cell: fn(Sleeve) -> Text) -> Text {
  cells = all_sleeves.map(sleeve => cell(sleeve))
  "  {title.pad_end(title_width)}{cells.join("  ").trim_end()}"
}
