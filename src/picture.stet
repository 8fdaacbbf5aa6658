// Draws the octopus in its cardigan.
import ./arrangement { Arrangement, Sleeve, all_sleeves }
import ./summary { label }

data Face { eyes: Str, mouth: Str }

table face(done_count: Int) -> Face {
  0     => Face { eyes: "@    @", mouth: "~~~~" }
  1..=3 => Face { eyes: "o    O", mouth: ".--." }
  4..=5 => Face { eyes: "o    o", mouth: "----" }
  6..=7 => Face { eyes: "o    o", mouth: "'--'" }
  else  => Face { eyes: "^    ^", mouth: `\__/` }
}

pub fn octopus(position: Arrangement) -> List<Text> {
  Face { eyes, mouth } = face(position.done_sleeves().size)
  head: List<Text> = [
    `                       .--------.`,
    "                      /  {eyes}  \\",
    "                      \\   {mouth}   /",
    `          .----.----.--'-.-oo-.-'--.----.----.`,
  ]

  tips = `         _)   _)   _)   _)    (_   (_   (_   (_`
  head + sleeves(position) + [tips]
}

// The part of the picture that a player needs after each move.
pub fn sleeves(position: Arrangement) -> List<Text> {
  done = position.done_sleeves().size
  [
    row("sleeve", sleeve => "|{label(sleeve)}|"),
    row("cuff", sleeve => if position.is_inside_out[sleeve] { "###" } else { "|_|" }),
    row("arm", sleeve => arm(position, sleeve)) + "   {done} of 8 done",
  ]
}

fn arm(position: Arrangement, sleeve: Sleeve) -> Text {
  number = label(position.arm_in[sleeve])
  if position.is_done(sleeve) { "*{number}*" } else { " {number} " }
}

fn row(title: Str, cell: fn(Sleeve) -> Text) -> Text {
  cells = all_sleeves.map(sleeve => cell(sleeve))
  "  {title.pad_end(7)}{cells.join("  ")}"
}
