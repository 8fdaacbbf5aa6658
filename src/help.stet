// The instructions. Their examples use the wriggles that were dealt, so that they can be typed.
import ./book { Book }
import ./command { Verb }

// Every hand can reach this one.
pub const example_muddle = "muddle 2 #1# 4 3 6 #5# 8 7"

pub fn lines(known: Book) -> List<Text> {
  one = known.dealt[0].name
  other = known.dealt[1].name
  rules = """
    Get each arm into the sleeve with its own number, the right way out.
    ### is a sleeve that's inside out, and *3* is one that's done.

    "1>4>6>1" sends the arm in sleeve 1 to sleeve 4, the one in 4 to 6, and the one
    in 6 to 1. An arm that leaves an inside-out sleeve takes the twist along to its
    next one. Turning a cuff puts its sleeve inside out, or right again.

    To move, type the names of wriggles or tricks, in order:
    """
  examples: List<Text> = [
    entry("{one} {other}", "one and then the other"),
    entry("{one}'", "backwards"),
    entry("{one}2", "twice"),
  ]

  tips = """

    To choose the muddle, give ARMS: all eight, in order from sleeve 1 to sleeve 8.
    Write #4#, #4 or 4# for an arm whose sleeve is inside out, as in
      {example_muddle}

    Where tricks come from:
      If wriggles A and B share just one sleeve, "A B A' B'" moves only three arms.
      "A T A'" does trick T, but to the arms that A brings into its reach.
      Type "aim T" to find an A that fixes a sleeve.
      Repeat something until its arms are back, and its cuffs may not be.
    """
  commands = Verb.all.map(verb => entry(verb.usage, verb.purpose))
  lines_of(rules) + examples + ["", "Commands:"] + commands + lines_of(tips)
}

fn lines_of(text: Str) -> List<Text> { text.lines().map(line => Text(line)) }

fn entry(usage: Str, purpose: Str) -> Text { "  {usage.pad_end(21)}{purpose}" }
