$ tmp/main --seed 7
EIGHT SLEEVES, ALL WRONG (seed 7)
Get each arm into the sleeve with its own number, and no cuff inside out (###).

                       .--------.
                      /  @    @  \
                      \   ~~~~   /
          .----.----.--'-.-oo-.-'--.----.----.
  sleeve |1|  |2|  |3|  |4|  |5|  |6|  |7|  |8|
  cuff   |_|  ###  |_|  ###  |_|  |_|  |_|  ###
  arm     2    4    1    8    6    7    5    3    0 of 8 done
         _)   _)   _)   _)    (_   (_   (_   (_

Its wriggles:
  flop   moves arms 1>2>5>8>1, then turns cuffs 1 and 2
  jig    moves arms 2>3>6>7>2, then turns cuff 2
  waggle moves arms 3>8>6>7>4>3, then turns cuff 3
  zip    moves arms 1>2>5>8>7>1, then turns cuff 2

Type "flop jig" to move, "try flop jig" to think first, or "help".

> flop9223372036854775807
  sleeve |1|  |2|  |3|  |4|  |5|  |6|  |7|  |8|
  cuff   |_|  |_|  |_|  ###  ###  |_|  |_|  ###
  arm     4    6    1    8    3    7    5    2    0 of 8 done

> flop9223372036854775808
"flop9223372036854775808" isn't a move. Write a name, then a count or ' if you like.

> jig0
"jig0" isn't a move. Write a name, then a count or ' if you like.

> do zip'2 jig
  sleeve |1|  |2|  |3|  |4|  |5|  |6|  |7|  |8|
  cuff   |_|  |_|  ###  ###  |_|  |_|  |_|  |_|
  arm     3    6    2    8   *5*   1   *7*   4    2 of 8 done

> undo 3
Write that as "undo".

> undo
Took back zip2' jig.
  sleeve |1|  |2|  |3|  |4|  |5|  |6|  |7|  |8|
  cuff   |_|  |_|  |_|  ###  ###  |_|  |_|  ###
  arm     4    6    1    8    3    7    5    2    0 of 8 done

