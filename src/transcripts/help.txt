$ tmp/main --seed 12
EIGHT SLEEVES, ALL WRONG (seed 12)
Get each arm into the sleeve with its own number, and no cuff inside out (###).

                       .--------.
                      /  @    @  \
                      \   ~~~~   /
          .----.----.--'-.-oo-.-'--.----.----.
  sleeve |1|  |2|  |3|  |4|  |5|  |6|  |7|  |8|
  cuff   |_|  ###  |_|  |_|  |_|  ###  ###  |_|
  arm     3    8    6    5    1    4    2    7    0 of 8 done
         _)   _)   _)   _)    (_   (_   (_   (_

Its wriggles:
  twirl  moves arms 6>8>7>6, then turns cuffs 6 and 7
  waggle moves arms 1>6>8>2>4>1, then turns cuff 8
  zip    moves arms 2>4>3>6>5>2, then turns cuffs 2 and 4

Type "twirl waggle" to move, "try twirl waggle" to think first, or "help".

> help
Get each arm into the sleeve with its own number, the right way out.
### is a sleeve that's inside out, and *3* is one that's done.

"1>4>6>1" sends the arm in sleeve 1 to sleeve 4, the one in 4 to 6, and the one
in 6 to 1. An arm that leaves an inside-out sleeve takes the twist along to its
next one. Turning a cuff puts its sleeve inside out, or right again.

To move, type the names of wriggles or tricks, in order:
  twirl waggle         one and then the other
  twirl'               backwards
  twirl2               twice

Commands:
  try MOVES            hear what some moves would do, without doing them
  do                   do the latest moves: last tried, taught, aimed or done
  name NAME = MOVES    make a trick. "name NAME" names the latest moves
  forget NAME          forget a trick
  teach [SLEEVE]       learn to fix a sleeve and keep those that are done
  aim [NAME] [SLEEVE]  learn to fix a sleeve by setting up a trick
  look                 see the octopus and all that it knows
  undo                 take back the last line of moves
  restart              go back to the start of this muddle
  muddle [ARMS]        get a new muddle, with the same wriggles and tricks
  help                 show this
  quit                 leave

To choose the muddle, give ARMS: all eight, in order from sleeve 1 to sleeve 8.
Write #4#, #4 or 4# for an arm whose sleeve is inside out, as in
  muddle 2 #1# 4 3 6 #5# 8 7

Where tricks come from:
  If wriggles A and B share just one sleeve, "A B A' B'" moves only three arms.
  "A T A'" does trick T, but to the arms that A brings into its reach.
  Type "aim T" to find an A that fixes a sleeve.
  Repeat something until its arms are back, and its cuffs may not be.

> quit now
Write that as "quit".

> quit
The octopus waves goodbye, eight times.

> look
