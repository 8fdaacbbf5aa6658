// These tests run the real main on a simulated machine.
import server/scenarios { CommandResult, becomes_true, run_command, start_command }

fn with_game(scene: fn()) { scenarios.run(main, autostart: false, scene) }

const opening_of_seed_7 = """
  EIGHT SLEEVES, ALL WRONG (seed 7)
  Get each arm into the sleeve with its own number, and no cuff inside out (###).

                         .--------.
                        /  @    @  \\
                        \\   ~~~~   /
            .----.----.--'-.-oo-.-'--.----.----.
    sleeve |1|  |2|  |3|  |4|  |5|  |6|  |7|  |8|
    cuff   |_|  ###  |_|  ###  |_|  |_|  |_|  ###
    arm     2    4    1    8    6    7    5    3    0 of 8 done
           _)   _)   _)   _)    (_   (_   (_   (_

  Its wriggles:
    flop   moves arms 1>2>5>8>1, then turns cuffs 1 and 2
    jig    moves arms 2>3>6>7>2, then turns cuff 2
    waggle moves arms 3>8>6>7>4>3, then turns cuff 3
    zip    moves arms 1>2>5>8>7>1, then turns cuff 2

  Type "flop jig" to move, "try flop jig" to think first, or "help".


  """

test "a seed deals the same puzzle in every release" with scenarios {
  with_game(() => {
    expect run_command("--seed 7") == CommandResult { stdout: opening_of_seed_7 }
  })
}

test "a seed that's picked for the player can be dealt again" with scenarios {
  with_game(() => {
    opening = run_command("").stdout
    seed = opening.lines()[0].trim_prefix("EIGHT SLEEVES, ALL WRONG (seed ").trim_suffix(")")
    expect run_command("--seed {seed}").stdout == opening
  })
}

test "the seed that look shows deals the same wriggles and the same first muddle" with scenarios {
  options = each("", "--seed -5", "--seed {Int.min_value()}", "--seed {Int.max_value()}")
  with_game(() => {
    game = run_command(options, input: "muddle\nlook\n").stdout
    (_, some(ending)) = game.cut_text("\nThis is seed ") else panic("no seed shown")
    again = run_command("--seed {ending.trim_suffix(".\n\n")}")
    expect again.stdout.contains("Its wriggles:") and game.starts_with(again.stdout)
  })
}

test "each line is answered as it arrives, until quit" with scenarios {
  with_game(() => {
    game = start_command("--seed 7")
    game.type_text("\nundo\r\n")
    expect becomes_true(1s, () => game.stdout().ends_with("There's nothing to undo.\n\n"))
    game.type_text("quit\nlook\n")
    expect game.wait_for_exit(1s) == 0
    expect game.stdout().ends_with("The octopus waves goodbye, eight times.\n\n")
  })
}

test "any bytes at all can be typed" (input: List<u8>) with scenarios {
  with_game(() => {
    result = run_command("--seed 7", input: input)
    expect result.exit_code == 0 and result.stderr == ""
  })
}

test "a seed has to be a whole number" with scenarios {
  with_game(() => {
    result = run_command("--seed octopus")
    expect result.exit_code == 2 and result.stdout == "" and result.stderr.contains("--seed")
  })
}

// A transcript begins with the command. Lines that follow "> " are typed, and the rest are printed.
fn expect_as_shown(transcript: [Str], line_end: Str, last_line_end: Str) {
  options = transcript[0].trim_prefix("$ tmp/main ")
  input = transcript.filter_map(line => line.strip_prefix("> ")).join(line_end) + last_line_end
  printed = transcript[1..].filter(line => not line.starts_with("> "))
  with_game(() => {
    expect run_command(options, input: input) == CommandResult { stdout: printed.join("\n") + "\n" }
  })
}

const transcripts = embed "transcripts/"

test "each transcript runs as shown, however its lines end" with scenarios {
  (_, bytes) = each(transcripts)
  transcript = bytes.utf8() else panic("a transcript is text")
  expect_as_shown(transcript.lines(), each("\n", "\r\n"), each("\n", ""))
}

const readme = embed "../README.md"

test "the game in README.md runs as shown" with scenarios {
  text = readme.utf8() else panic("README.md is text")
  (_, some(rest)) = text.cut_text("```text\n") else panic("no game is shown")
  expect_as_shown(rest.cut_text("```").0.lines(), "\n", "\n")
}
