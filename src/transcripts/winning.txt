$ tmp/main --seed 7
EIGHT SLEEVES, ALL WRONG (seed 7)
Get each arm into the sleeve with its own number, and no cuff inside out (###).

                       .--------.
                      /  @    @  \
                      \   ~~~~   /
          .----.----.--'-.-oo-.-'--.----.----.
  sleeve |1|  |2|  |3|  |4|  |5|  |6|  |7|  |8|
  cuff   |_|  ###  |_|  ###  |_|  |_|  |_|  ###
  arm     2    4    1    8    6    7    5    3    0 of 8 done
         _)   _)   _)   _)    (_   (_   (_   (_

Its wriggles:
  flop   moves arms 1>2>5>8>1, then turns cuffs 1 and 2
  jig    moves arms 2>3>6>7>2, then turns cuff 2
  waggle moves arms 3>8>6>7>4>3, then turns cuff 3
  zip    moves arms 1>2>5>8>7>1, then turns cuff 2

Type "flop jig" to move, "try flop jig" to think first, or "help".

> jig2' waggle flop' waggle
  sleeve |1|  |2|  |3|  |4|  |5|  |6|  |7|  |8|
  cuff   ###  |_|  |_|  |_|  |_|  ###  ###  |_|
  arm     7    6    1   *4*  *5*   2    3   *8*   3 of 8 done

> zip
  sleeve |1|  |2|  |3|  |4|  |5|  |6|  |7|  |8|
  cuff   ###  |_|  |_|  |_|  |_|  ###  |_|  |_|
  arm     3    7    1   *4*   6    2    8    5    1 of 8 done

> undo
Took back zip.
  sleeve |1|  |2|  |3|  |4|  |5|  |6|  |7|  |8|
  cuff   ###  |_|  |_|  |_|  |_|  ###  ###  |_|
  arm     7    6    1   *4*  *5*   2    3   *8*   3 of 8 done

> jig2 flop' zip
                       .--------.
                      /  ^    ^  \
                      \   \__/   /
          .----.----.--'-.-oo-.-'--.----.----.
  sleeve |1|  |2|  |3|  |4|  |5|  |6|  |7|  |8|
  cuff   |_|  |_|  |_|  |_|  |_|  |_|  |_|  |_|
  arm    *1*  *2*  *3*  *4*  *5*  *6*  *7*  *8*   8 of 8 done
         _)   _)   _)   _)    (_   (_   (_   (_
Eight sleeves, all right! You did it in 7 moves.
Type "muddle" for another, or "quit".

> teach
Every sleeve is done. Type "muddle" for more.

> teach 5
Sleeve 5 is already done.

> jig jig'
  sleeve |1|  |2|  |3|  |4|  |5|  |6|  |7|  |8|
  cuff   |_|  |_|  |_|  |_|  |_|  |_|  |_|  |_|
  arm    *1*  *2*  *3*  *4*  *5*  *6*  *7*  *8*   8 of 8 done

> flop
  sleeve |1|  |2|  |3|  |4|  |5|  |6|  |7|  |8|
  cuff   ###  ###  |_|  |_|  |_|  |_|  |_|  |_|
  arm     8    1   *3*  *4*   2   *6*  *7*   5    4 of 8 done

> flop'
                       .--------.
                      /  ^    ^  \
                      \   \__/   /
          .----.----.--'-.-oo-.-'--.----.----.
  sleeve |1|  |2|  |3|  |4|  |5|  |6|  |7|  |8|
  cuff   |_|  |_|  |_|  |_|  |_|  |_|  |_|  |_|
  arm    *1*  *2*  *3*  *4*  *5*  *6*  *7*  *8*   8 of 8 done
         _)   _)   _)   _)    (_   (_   (_   (_
Eight sleeves, all right! You did it in 11 moves.
Type "muddle" for another, or "quit".

