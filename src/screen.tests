// Types lines and reads the screen, for the tests of whole conversations.
import ./session { Session }

// This was found by another program, from what the opening screen shows.
pub const solution_of_seed_7 = "jig' jig' waggle flop' waggle jig jig flop' zip"

pub fn session_after(seed: Int, lines: [Str]) -> Session {
  var session = Session.new(seed)
  for line in lines { _ = session.respond(line) }
  session
}

pub fn reply(edit session: Session, line: Str) -> Text { session.respond(line).join("\n") }

// The sleeves that the line's reply shows, written as they would be typed.
pub fn shown(edit session: Session, line: Str) -> Text {
  reply = session.respond(line)
  at = reply.find_where(row => row.starts_with("  cuff ")) else panic("no sleeves shown")
  cuffs = reply[at].words().list()
  arms = reply[at + 1].words().list()
  List
    .filled_by(8, n => if cuffs[n + 1] == "###" { "#{arms[n + 1]}#" } else { "{arms[n + 1]}" })
    .join(" ")
}
