# Eight Sleeves, All Wrong

A terminal puzzle. An octopus has every arm in the wrong sleeve of its cardigan, and some sleeves
are inside out. It knows three or four wriggles, which you combine into tricks of your own.

                           .--------.
                          /  @    @  \
                          \   ~~~~   /
              .----.----.--'-.-oo-.-'--.----.----.
      sleeve |1|  |2|  |3|  |4|  |5|  |6|  |7|  |8|
      cuff   |_|  ###  |_|  ###  |_|  |_|  |_|  ###
      arm     2    4    1    8    6    7    5    3    0 of 8 done
             _)   _)   _)   _)    (_   (_   (_   (_

## Playing

    stet build
    tmp/main --seed 7

Leave out `--seed` for a random puzzle. With seed 7, you could type these lines in turn:

| Line | What it does |
|-|-|
| `jig flop' zip2` | Does `jig`, then `flop` backwards, then `zip` twice |
| `undo` | Takes that line back |
| `try flop jig flop' jig'` | Says what those moves would do: `It moves arms 1>2>7>1, then turns cuffs 2 and 7.` |
| `name tuck` | Names them. So would `name tuck = flop jig flop' jig'` |
| `tuck` | Does your trick, as one move |
| `teach 2` | Shows the shortest trick that fixes sleeve 2 and keeps those that are done. A bare `teach` picks the easiest sleeve |
| `do` | Does the trick that was just taught |
| `help` | Explains the rules, and `look`, `forget`, `restart`, `muddle` and `quit` |

## What's proved

- Every sleeve always holds exactly one arm.
- From any position, a sequence or a named trick has precisely the effect of its wriggles performed
  in order, however it's nested, repeated or reversed. Naming or forgetting one trick doesn't change
  what another does.
- Every muddle has each arm in the wrong sleeve and at least two sleeves inside out, and is reached
  by the dealt wriggles. Whatever you do next, they can still dress the octopus.
- A trick that's taught fixes its sleeve, and restores every sleeve that was done when you asked.
- Asking for a summary or a lesson doesn't move the octopus.

## What's only tested

- That what you type is read correctly, that one wriggle moves arms and cuffs as its description
  says, and that the pictures, summaries and lessons are printed truthfully. Whole games are checked
  against a pencil-and-paper model that knows only what's on the screen.
- That a lesson is always found, and that it's the shortest.
- That dealing always ends, and that a seed always deals the same puzzle.
- That `undo` and `restart` go back to the right position.
