# Eight Sleeves, All Wrong

A terminal puzzle. An octopus has every arm in the wrong sleeve of its cardigan, and some sleeves
are inside out. It knows three or four wriggles, which you combine into tricks of your own.

                           .--------.
                          /  @    @  \
                          \   ~~~~   /
              .----.----.--'-.-oo-.-'--.----.----.
      sleeve |1|  |2|  |3|  |4|  |5|  |6|  |7|  |8|
      cuff   |_|  ###  |_|  ###  |_|  |_|  |_|  ###
      arm     2    4    1    8    6    7    5    3    0 of 8 done
             _)   _)   _)   _)    (_   (_   (_   (_

## Playing

    stet build
    tmp/main --seed 7

Leave out `--seed` for a random puzzle. With seed 7, you could type these lines in turn:

| Line | What it does |
|-|-|
| `jig flop' zip2` | Does `jig`, then `flop` backwards, then `zip` twice |
| `undo` | Takes that line back |
| `try flop jig flop' jig'` | Says what those moves would do: `It moves arms 1>2>7>1, then turns cuffs 2 and 7.` |
| `name tuck` | Names them. So would `name tuck = flop jig flop' jig'` |
| `tuck` | Does your trick, as one move |
| `teach 2` | Shows the shortest trick that fixes sleeve 2 and keeps those that are done. A bare `teach` picks the easiest sleeve |
| `do` | Does the trick that was just taught |
| `aim tuck 5` | Shows how `tuck` can fix sleeve 5 and keep those that are done: the fewest wriggles to set it up, one move of `tuck`, and the set-up put back. Leave out the sleeve for the easiest, or the name to choose among all your tricks. `do` then does all three parts |
| `muddle 2 #1# 4 3 6 #5# 8 7` | Starts on that muddle, with the same wriggles and tricks |
| `help` | Explains the rules, and `look`, `forget`, `restart` and `quit` |

`muddle [ARMS]` gives the seed's next muddle, or the one that you type. ARMS is all eight arms, in
order from sleeve 1 to sleeve 8. Each is a digit from 1 to 8, written `#4#`, `#4` or `4#` where its
sleeve is inside out. Every arm has to be in the wrong sleeve, with two to six sleeves inside out.

About a third of seeds deal wriggles that can undo only half of all muddles, and the other half are
refused. So to race a friend, use their seed too.

## What's proved

These hold for every seed and every line, from the point where the line has been read as a command
to the point where the answer is put into words. They're about replies that finish.

- Every sleeve always holds exactly one arm. A wriggle sends the arms around its ring, each with its
  twist, and then turns its cuffs.
- From any position, a sequence or a named trick has precisely the effect of its wriggles performed
  in order, however it's nested, repeated or reversed.
- Naming or forgetting a trick doesn't move the octopus, or change what another trick does. A
  forgotten name is gone, and a trick always does what the moves that it was written with would do.
- Every muddle has each arm in the wrong sleeve and two to six sleeves inside out, and is reached by
  the three or four dealt wriggles. Whatever you do next, they can still dress the octopus.
- A typed muddle is taken exactly when it meets those rules, however many wriggles it takes to
  reach. Once it's taken, each sleeve has just the arm and the cuff that its word gave it,
  there's nothing to undo, and `restart` goes back to it.
- Typing a muddle doesn't change your wriggles, tricks or latest moves, or the muddles that a bare
  `muddle` goes on to give.
- The search that `teach` makes never comes up empty. Its lesson fixes its sleeve and restores every
  sleeve that was done when you asked, and no sequence that you could type does that in fewer moves.
  A bare `teach` picks the sleeve with the shortest lesson, and the lowest of those that tie.
- An aimed lesson is a set-up of dealt wriggles, one move of the trick that you asked for, and that
  set-up put back. It fixes its sleeve, and restores every sleeve that was done when you asked.
- No set-up that you could type is shorter, and `aim` is refused only if none of any length works.
  Ties go to the lowest sleeve, then the trick that comes first in your list, and then the smallest
  sum of counts. In the set-up and the trick, a move that's the same both ways goes forwards.
- Straight after a lesson is shown, `do` plays its moves, and keeps its promise. If `teach` or `aim`
  was refused, or the octopus has moved since, `do` still plays the latest moves, and promises
  nothing.
- `try` summarizes the true effect of its moves, and finds the rings that the arms really go around.
  `try`, `teach`, `aim`, `look` and `help` don't move the octopus, or change your tricks.
- `undo` goes back to where the last line of moves was played from, and `restart` to the muddle that
  you were given or typed. Both keep your tricks.
- A line that's refused changes nothing. A command is carried out unless it uses an unknown name,
  gives a name that's taken, forgets a wriggle or a trick that another uses, types a muddle that
  breaks the rules above, or has nothing to work on: no latest moves, nothing to undo, a sleeve
  that's already done, or nothing that can be aimed.

The compiler also checks that a game uses no clock or chance beyond its seed.

## What's only tested

- That what you type is read correctly, and that the pictures, summaries, lessons, lists of tricks
  and counts of moves are printed truthfully. That includes what a summary says about repeats, and
  about the sleeves that it would fix or spoil. Whole games are checked against a pencil-and-paper
  model that knows only what's on the screen.
- Which reason a refused `aim` or `muddle` gives, and that tricks are listed from the oldest.
- That a dealt wriggle is one ring of three to five arms, that the hand follows the other rules in
  NOTES.md, and that a seed deals the same puzzle from one release to the next.
- That every reply finishes, without a crash. In particular, dealing scrambles at random until the
  muddle is all wrong. So that rule is checked on every deal, and only tests show that dealing ends.
- What a lesson costs. Teaching a whole game usually takes a few milliseconds, and the worst lesson
  in the first 100,000 seeds takes about 0.05 s and 11 MB. Each trick is more moves to try, so on
  the hardest hands that we know of, thirty take up to about 0.3 s, and a thousand about 2 s. Tests
  hold those hands, and random hands, tricks and orders of sleeves, to budgets of work and memory.
- What aiming costs. With a hundred of the costliest tricks, a reply takes under 0.05 s, even if
  it's a refusal. Tests hold that to a budget too.
- What a typed muddle costs. It usually takes a few milliseconds, whatever your tricks, and the
  slowest that we saw in 900,000 seeds took about 0.2 s. Tests hold that hand, and random ones, to
  budgets.
