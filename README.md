# Eight Sleeves, All Wrong

A terminal puzzle. An octopus has every arm in the wrong sleeve of its cardigan, and some sleeves
are inside out. It knows three or four wriggles, which you combine into tricks of your own.

                           .--------.
                          /  @    @  \
                          \   ~~~~   /
              .----.----.--'-.-oo-.-'--.----.----.
      sleeve |1|  |2|  |3|  |4|  |5|  |6|  |7|  |8|
      cuff   |_|  ###  |_|  ###  |_|  |_|  |_|  ###
      arm     2    4    1    8    6    7    5    3    0 of 8 done
             _)   _)   _)   _)    (_   (_   (_   (_

## Playing

    stet build
    tmp/main --seed 7

Leave out `--seed` for a random puzzle. The last line of `look` always gives the game's seed, so
that a friend can start on the same one. With seed 7, you could type these lines in turn:

| Line | What it does |
|-|-|
| `jig flop' zip2` | Does `jig`, then `flop` backwards, then `zip` twice |
| `undo` | Takes that line back |
| `try flop jig flop' jig'` | Says what those moves would do: `It moves arms 1>2>7>1, then turns cuffs 2 and 7.` |
| `name tuck` | Names them. So would `name tuck = flop jig flop' jig'` |
| `tuck` | Does your trick, as one move |
| `teach 2` | Shows the shortest trick that fixes sleeve 2 and keeps those that are done. A bare `teach` picks the easiest sleeve |
| `do` | Does the trick that was just taught |
| `aim tuck 5` | Shows how `tuck` can fix sleeve 5 and keep those that are done: the fewest wriggles to set it up, one move of `tuck`, and the set-up put back. Leave out the sleeve for the easiest, or the name to choose among all your tricks. `do` then does all three parts |
| `muddle 2 #1# 4 3 6 #5# 8 7` | Starts on that muddle, with the same wriggles and tricks |
| `help` | Explains the rules, and `look`, `forget`, `restart` and `quit` |

`muddle [ARMS]` gives the seed's next muddle, or the one that you type. ARMS is all eight arms, in
order from sleeve 1 to sleeve 8. Each is a digit from 1 to 8, written `#4#`, `#4` or `4#` where its
sleeve is inside out. Every arm has to be in the wrong sleeve, with two to six sleeves inside out.

About a third of seeds deal wriggles that can undo only half of all muddles, and the other half are
refused. The refusal names two arms to swap, which works whether you move their `#` marks or leave
them in place. To race a friend on the very same muddle, use their seed too.

You can paste a line from a chat. The curly marks `’` and `‘` work as `'`, and whatever Unicode
counts as white space, such as a no-break space, works as an ordinary space. A character that isn't
white space is part of its word, even one that you can't see, such as the zero-width U+200B. So if a
pasted line looks right and is refused, type it afresh.

## What's proved

These hold for every seed, whatever you type. The proofs cover what the game does with a command.
They don't show that it reads your line correctly, prints the right words, or always finishes its
reply. Those are only tested. Each word of a sequence counts as one move, even a trick or `jig3`.

Moves and tricks:

- Every sleeve always holds exactly one arm. A wriggle sends the arms around its ring, each with its
  twist, and then turns its cuffs.
- From any position, a sequence or a named trick has precisely the effect of its wriggles performed
  in order, however it's nested, repeated or reversed.
- Naming or forgetting a trick doesn't move the octopus, or change what another trick does. A
  forgotten name is gone.
- `try` works out the true effect of its moves, and the rings that the arms go around. The rest of
  its summary is only tested.

Muddles:

- Every muddle has each arm in the wrong sleeve, and two to six sleeves inside out. That's checked
  on every deal, and whenever you type one.
- Your three or four wriggles can always dress the octopus, from any muddle and after any moves.
- A typed muddle is taken if it's all wrong in that way and your wriggles can undo it, however many
  moves that needs. Any other is refused.
- When a refusal names two arms, the muddle with just those two swapped is taken, whether the marks
  move or stay, and no earlier pair of sleeves would do. That's checked on every such refusal, by
  trying the swaps. That there always is one that works is only tested.
- Once a typed muddle is taken, each arm and cuff is as you gave it, and there's nothing to undo.
  Your wriggles, tricks and latest moves stay, and so do the muddles that a bare `muddle` goes on to
  give.

Lessons:

- A lesson from `teach` or `aim` fixes its sleeve, and restores every sleeve that was done when you
  asked. Type `do` straight away, and it does just that. Once the octopus has moved, `do` plays the
  latest moves and promises nothing.
- `teach` has a lesson for every sleeve that isn't done, and no sequence does the job in fewer
  moves. A bare `teach` picks the sleeve with the shortest lesson, and the lowest of those that tie.
- `aim` gives a set-up, one move of the trick, and the set-up put back. That move may be backwards
  or have a count. A set-up has only dealt wriggles, and never your tricks.
- No set-up of wriggles has fewer moves, and `aim` says that none can do it only if none of any
  length can. One that uses your tricks may be shorter.
- Where set-ups are equally short, `aim` takes the lowest sleeve, then the first trick in your list,
  and then the smallest sum of counts. In the set-up and the trick, a move that's the same both ways
  goes forwards.

Other commands:

- `try`, `teach`, `aim`, `look` and `help` don't move the octopus, or change your tricks.
- `undo` takes back the last line of moves, and `restart` goes back to the muddle that you were
  given or typed. Both keep your tricks.
- No command changes the game's seed. That `look` shows it is only tested.
- A line that's refused changes nothing. So after a refused `teach` or `aim`, `do` still plays the
  moves from before it.
- Once a command has been read, it's refused only if it:
  - uses an unknown name, or gives a name that's taken
  - forgets a wriggle, or a trick that another trick uses
  - types a muddle that breaks the rules above
  - has nothing to work on: no latest moves, nothing to undo, a sleeve that's already done, no
    tricks to aim, or no set-up that works

The compiler also checks that a game uses no clock or chance beyond its seed.

## What's only tested

- That what you type is read correctly, and that the pictures, summaries, lessons, lists of tricks
  and counts of moves are printed truthfully. That includes what a summary says about repeats, and
  about the sleeves that it would fix or spoil. Whole games are checked against a pencil-and-paper
  model that knows only what's on the screen.
- That a line means the same with any white space and any of the three marks for backwards.
- That the seed that `look` shows deals the same wriggles and first muddle again.
- Which reason a refused `aim` or `muddle` gives, and that tricks are listed from the oldest.
- That a dealt wriggle is one ring of three to five arms, that the hand follows the other rules in
  NOTES.md, and that a seed deals the same puzzle from one release to the next.
- That every reply finishes, without a crash. In particular, dealing scrambles at random until the
  muddle is all wrong, and only tests show that it ends.
- What a lesson costs. Teaching a whole game usually takes a few milliseconds, and the worst lesson
  in the first 100,000 seeds takes about 0.05 s and 11 MB. Each trick is more moves to try, so on
  the hardest hands that we know of, thirty take up to about 0.3 s, and a thousand about 2 s. Tests
  hold those hands, and random hands, tricks and orders of sleeves, to budgets of work and memory.
- What aiming costs. With a hundred of the costliest tricks, a reply takes under 0.05 s, even if
  it's a refusal. Tests hold that to a budget too.
- What a typed muddle costs. It usually takes a few milliseconds, whatever your tricks, and the
  slowest that we saw in 900,000 seeds took about 0.2 s. So did the slowest advice on what to swap,
  in a million seeds. Tests hold those hands, and random ones, to budgets.
