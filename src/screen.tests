// Reads the screen, for the tests of whole conversations.
import ./session { Session }

// The sleeves that the line's reply shows, written as they would be typed.
pub fn shown(edit session: Session, line: Str) -> Text {
  reply = session.respond(line)
  at = reply.find_where(row => row.starts_with("  cuff ")) else panic("no sleeves shown")
  cuffs = reply[at].words().list()
  arms = reply[at + 1].words().list()
  List
    .filled_by(8, n => if cuffs[n + 1] == "###" { "#{arms[n + 1]}#" } else { "{arms[n + 1]}" })
    .join(" ")
}
