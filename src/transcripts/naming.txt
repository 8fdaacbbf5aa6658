$ tmp/main --seed 2
EIGHT SLEEVES, ALL WRONG (seed 2)
Get each arm into the sleeve with its own number, and no cuff inside out (###).

                       .--------.
                      /  @    @  \
                      \   ~~~~   /
          .----.----.--'-.-oo-.-'--.----.----.
  sleeve |1|  |2|  |3|  |4|  |5|  |6|  |7|  |8|
  cuff   |_|  ###  |_|  |_|  |_|  ###  ###  ###
  arm     5    1    4    6    3    8    2    7    0 of 8 done
         _)   _)   _)   _)    (_   (_   (_   (_

Its wriggles:
  flop   moves arms 3>7>6>4>8>3, then turns cuffs 7 and 8
  sway   moves arms 1>5>2>7>1, then turns cuff 2
  twirl  moves arms 2>7>6>4>2, then turns cuffs 6 and 7

Type "flop sway" to move, "try flop sway" to think first, or "help".

> name tuck
There are no moves to go by yet. Try some first.

> try flop sway
It moves arms 1>5>2>7>6>4>8>3>1, then turns cuffs 1, 2 and 8.
Done 16 times, it changes nothing.
From here it would fix sleeve 5.

> name Tuck
The octopus has learned a trick.
  tuck = flop sway
         moves arms 1>5>2>7>6>4>8>3>1, then turns cuffs 1, 2 and 8

> name my-fold=tuck2 twirl'
The octopus has learned a trick.
  my-fold = tuck2 twirl'
         moves arms 1>4>3>5>2>7>6>8>1, then turns cuffs 1, 3, 4, 5, 7 and 8

> name tuck = twirl
The octopus already knows "tuck". Choose another name.

> name flop
The octopus already knows "flop". Choose another name.

> name tuck2 = flop
"tuck2" can't name a trick. Use a to z and hyphens, and not a command.

> name hem =
Write that as "name NAME = MOVES".

> forget flop
"flop" is a wriggle, and an octopus never forgets those.

> forget hop
The octopus doesn't know "hop". Type "look" or "help".

> my-fold'
  sleeve |1|  |2|  |3|  |4|  |5|  |6|  |7|  |8|
  cuff   ###  |_|  ###  ###  ###  |_|  ###  ###
  arm     6   *2*   3    4    1    7    8    5    1 of 8 done

> look
                       .--------.
                      /  o    O  \
                      \   .--.   /
          .----.----.--'-.-oo-.-'--.----.----.
  sleeve |1|  |2|  |3|  |4|  |5|  |6|  |7|  |8|
  cuff   ###  |_|  ###  ###  ###  |_|  ###  ###
  arm     6   *2*   3    4    1    7    8    5    1 of 8 done
         _)   _)   _)   _)    (_   (_   (_   (_

Its wriggles:
  flop   moves arms 3>7>6>4>8>3, then turns cuffs 7 and 8
  sway   moves arms 1>5>2>7>1, then turns cuff 2
  twirl  moves arms 2>7>6>4>2, then turns cuffs 6 and 7
Your tricks:
  tuck = flop sway
         moves arms 1>5>2>7>6>4>8>3>1, then turns cuffs 1, 2 and 8
  my-fold = tuck2 twirl'
         moves arms 1>4>3>5>2>7>6>8>1, then turns cuffs 1, 3, 4, 5, 7 and 8
This is seed 2.

