$ tmp/main --seed 7
EIGHT SLEEVES, ALL WRONG (seed 7)
Get each arm into the sleeve with its own number, and no cuff inside out (###).

                       .--------.
                      /  @    @  \
                      \   ~~~~   /
          .----.----.--'-.-oo-.-'--.----.----.
  sleeve |1|  |2|  |3|  |4|  |5|  |6|  |7|  |8|
  cuff   |_|  ###  |_|  ###  |_|  |_|  |_|  ###
  arm     2    4    1    8    6    7    5    3    0 of 8 done
         _)   _)   _)   _)    (_   (_   (_   (_

Its wriggles:
  flop   moves arms 1>2>5>8>1, then turns cuffs 1 and 2
  jig    moves arms 2>3>6>7>2, then turns cuff 2
  waggle moves arms 3>8>6>7>4>3, then turns cuff 3
  zip    moves arms 1>2>5>8>7>1, then turns cuff 2

Type "flop jig" to move, "try flop jig" to think first, or "help".

> try flop jig
It moves arms 1>3>6>7>2>5>8>1, then turns cuffs 1, 2 and 3.
It leaves sleeve 4 alone.
Done 14 times, it changes nothing.
From here it would fix sleeve 7.

> try jig4
It moves no arms, and turns cuffs 2, 3, 6 and 7.
It leaves sleeves 1, 4, 5 and 8 alone.
Done 2 times, it changes nothing.
From here it would neither fix nor spoil a sleeve.

> try zip zip'
It changes nothing.

> jig
  sleeve |1|  |2|  |3|  |4|  |5|  |6|  |7|  |8|
  cuff   |_|  ###  ###  ###  |_|  |_|  |_|  ###
  arm     2    5    4    8    6    1   *7*   3    1 of 8 done

> try jig2
It moves arms 2>6>2 and 3>7>3, then turns cuffs 2 and 3.
It leaves sleeves 1, 4, 5 and 8 alone.
Done 4 times, it changes nothing.
From here it would spoil sleeve 7.

> try flop waggle zip
It moves arms 1>5>6>1 and 2>8>2 and 3>7>4>3, then turns cuffs 3 and 5.
Done 2 times, it moves arms 1>6>5>1 and 3>4>7>3, then turns cuffs 3, 5, 6 and 7.
Done 6 times, it changes nothing.
From here it would fix sleeves 1 and 6, but spoil sleeve 7.

> try
Write that as "try MOVES".

> try jig hop
The octopus doesn't know "hop". Type "look" or "help".

> do
  sleeve |1|  |2|  |3|  |4|  |5|  |6|  |7|  |8|
  cuff   |_|  ###  |_|  |_|  ###  |_|  ###  ###
  arm    *1*   3    8    7    2   *6*   4    5    2 of 8 done

