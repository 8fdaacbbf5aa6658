// sleeves [--seed N]
//
// Plays Eight Sleeves, All Wrong on standard input and output, a line at a time.
import cli
import io
import ./session { Session }

// A puzzle: get an octopus's arms into the right cardigan sleeves.
data Options {
  seed: Int?,  // deal the puzzle with this number, and not a random one
}

Options is cli.Cli { seed as "--seed N" }

// A seed that's picked for the player is short enough to pass on to a friend.
const random_seeds = 1_000_000

fn play(seed: Int) {
  var session = Session.new(seed), input = io.stdin()
  say(session.welcome())
  while not session.is_over {
    line = input.read_line() else break
    say(session.respond(line.utf8_lossy()))
  }
}

// A blank line ends each reply, in place of a prompt.
fn say(lines: [Text]) {
  if lines.is_empty() { return }
  for line in lines { Console.print(line) }
  Console.print("")
}

fn main() -> u8 {
  options = cli.read<Options>("sleeves") catch e { return cli.report(e) }
  play(options.seed else Random.below(random_seeds)) catch e { return io.report(2, "sleeves: {e}") }
  0
}
