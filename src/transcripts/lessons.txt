$ tmp/main --seed 12
EIGHT SLEEVES, ALL WRONG (seed 12)
Get each arm into the sleeve with its own number, and no cuff inside out (###).

                       .--------.
                      /  @    @  \
                      \   ~~~~   /
          .----.----.--'-.-oo-.-'--.----.----.
  sleeve |1|  |2|  |3|  |4|  |5|  |6|  |7|  |8|
  cuff   |_|  ###  |_|  |_|  |_|  ###  ###  |_|
  arm     3    8    6    5    1    4    2    7    0 of 8 done
         _)   _)   _)   _)    (_   (_   (_   (_

Its wriggles:
  twirl  moves arms 6>8>7>6, then turns cuffs 6 and 7
  waggle moves arms 1>6>8>2>4>1, then turns cuff 8
  zip    moves arms 2>4>3>6>5>2, then turns cuffs 2 and 4

Type "twirl waggle" to move, "try twirl waggle" to think first, or "help".

> waggle3
  sleeve |1|  |2|  |3|  |4|  |5|  |6|  |7|  |8|
  cuff   |_|  ###  |_|  |_|  |_|  ###  ###  ###
  arm     7    3    6   *4*   1    8    2    5    1 of 8 done

> teach 4
Sleeve 4 is already done.

> teach 9
The sleeves are numbered from 1 to 8.

> teach 3
To fix sleeve 3 and keep sleeve 4:
  zip2 waggle2'
It moves arms 1>2>3>5>8>1, then turns cuffs 1 and 3.
Watch where it takes the arms that matter:
  sleeve   |1|  |2|  |3|  |4|  |5|  |6|  |7|  |8|
  now       .   #3#   .   *4*   .    .    .    .
  zip2      .    .   *3*   .    .    4    .    .
  waggle2'  .    .   *3*  *4*   .    .    .    .
Type "do" to do it, or "name NAME" to keep it as a trick.

> teach
To fix sleeve 3 and keep sleeve 4:
  zip2 waggle2'
It moves arms 1>2>3>5>8>1, then turns cuffs 1 and 3.
Watch where it takes the arms that matter:
  sleeve   |1|  |2|  |3|  |4|  |5|  |6|  |7|  |8|
  now       .   #3#   .   *4*   .    .    .    .
  zip2      .    .   *3*   .    .    4    .    .
  waggle2'  .    .   *3*  *4*   .    .    .    .
Type "do" to do it, or "name NAME" to keep it as a trick.

> name hem
The octopus has learned a trick.
  hem = zip2 waggle2'
         moves arms 1>2>3>5>8>1, then turns cuffs 1 and 3

> do
  sleeve |1|  |2|  |3|  |4|  |5|  |6|  |7|  |8|
  cuff   |_|  |_|  |_|  |_|  |_|  ###  ###  |_|
  arm     5    7   *3*  *4*   6    8    2    1    2 of 8 done

> undo
Took back zip2 waggle2'.
  sleeve |1|  |2|  |3|  |4|  |5|  |6|  |7|  |8|
  cuff   |_|  ###  |_|  |_|  |_|  ###  ###  ###
  arm     7    3    6   *4*   1    8    2    5    1 of 8 done

