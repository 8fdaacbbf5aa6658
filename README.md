# Eight Sleeves, All Wrong

This is a puzzle that you play in a terminal, a line at a time. An octopus has every arm in the
wrong sleeve of its cardigan, and some sleeves are inside out. Your goal is to get each arm into the
sleeve with its own number, with no sleeve inside out.

The octopus knows only three or four wriggles, and each of them moves several arms at once. So you
combine them into tricks of your own, which disturb less. If you get stuck, the game can teach you
a trick.

## A first game

Build the game with `stet build`, and start it as below. The seed decides the wriggles and the
muddle that you start from, so leave out `--seed` for a random puzzle. Here `>` marks the lines that
you type, but the game itself shows no prompt.

```text
$ tmp/main --seed 7
EIGHT SLEEVES, ALL WRONG (seed 7)
Get each arm into the sleeve with its own number, and no cuff inside out (###).

                       .--------.
                      /  @    @  \
                      \   ~~~~   /
          .----.----.--'-.-oo-.-'--.----.----.
  sleeve |1|  |2|  |3|  |4|  |5|  |6|  |7|  |8|
  cuff   |_|  ###  |_|  ###  |_|  |_|  |_|  ###
  arm     2    4    1    8    6    7    5    3    0 of 8 done
         _)   _)   _)   _)    (_   (_   (_   (_

Its wriggles:
  flop   moves arms 1>2>5>8>1, then turns cuffs 1 and 2
  jig    moves arms 2>3>6>7>2, then turns cuff 2
  waggle moves arms 3>8>6>7>4>3, then turns cuff 3
  zip    moves arms 1>2>5>8>7>1, then turns cuff 2

Type "flop jig" to move, "try flop jig" to think first, or "help".

> jig
  sleeve |1|  |2|  |3|  |4|  |5|  |6|  |7|  |8|
  cuff   |_|  ###  ###  ###  |_|  |_|  |_|  ###
  arm     2    5    4    8    6    1   *7*   3    1 of 8 done

> try flop jig flop' jig'
It moves arms 1>2>7>1, then turns cuffs 2 and 7.
It leaves sleeves 3, 4, 5, 6 and 8 alone.
Done 3 times, it changes nothing.
From here it would spoil sleeve 7.

> name tuck
The octopus has learned a trick.
  tuck = flop jig flop' jig'
         moves arms 1>2>7>1, then turns cuffs 2 and 7

> teach 3
To fix sleeve 3 and keep sleeve 7:
  jig3 flop2 jig3'
It moves arms 1>5>1 and 3>8>3, then turns cuffs 1, 3, 5 and 8.
Watch where it takes the arms that matter:
  sleeve |1|  |2|  |3|  |4|  |5|  |6|  |7|  |8|
  now     .    .    .    .    .    .   *7*  #3#
  jig3    .    .    .    .    .   #7#   .   #3#
  flop2   .   #3#   .    .    .   #7#   .    .
  jig3'   .    .   *3*   .    .    .   *7*   .
Type "do" to do it, or "name NAME" to keep it as a trick.

> do
  sleeve |1|  |2|  |3|  |4|  |5|  |6|  |7|  |8|
  cuff   ###  ###  |_|  ###  ###  |_|  |_|  |_|
  arm     6    5   *3*   8    2    1   *7*   4    2 of 8 done

> quit
The octopus waves goodbye, eight times.

```

## Reading the screen

- The `arm` row shows which arm is in each sleeve.
- `###` is a sleeve that's inside out, and `|_|` is one that's the right way out.
- `*3*` means that sleeve 3 is done: it holds its own arm, and is the right way out.
- `1>2>7>1` is a ring. The arm in sleeve 1 goes to sleeve 2, the one in 2 goes to 7, and the one in
  7 goes to 1. An arm that leaves an inside-out sleeve takes the twist along to its next one.
- Turning a cuff puts its sleeve inside out, or right again.
- A lesson's table follows only the arms that matter, and `#3#` is arm 3 in an inside-out sleeve.

## How to play

To move, type the names of wriggles or tricks in order. `jig flop' zip2` does `jig`, then `flop`
backwards, and then `zip` twice. Each word counts as one move, even a trick or `zip2`. Your latest
moves are the ones that were last tried, taught, aimed or done.

| Command | What it does |
|-|-|
| `try MOVES` | It says what the moves would do, without doing them. |
| `do` | It does your latest moves. |
| `name NAME = MOVES` | It makes a trick. `name NAME` makes one from your latest moves. |
| `forget NAME` | It forgets a trick, unless another trick uses it. |
| `teach [SLEEVE]` | It shows the shortest trick that fixes the sleeve and keeps those that are done. With no SLEEVE, it picks the easiest. |
| `aim [NAME] [SLEEVE]` | It shows how a trick that you have can do the same job: some wriggles set it up, you do the trick, and you put the set-up back. With no NAME it chooses among your tricks, and with no SLEEVE it picks the easiest. |
| `look` | It shows the octopus, its wriggles, your tricks and, on its last line, the seed. |
| `undo` | It takes back the last line of moves. |
| `restart` | It goes back to the start of this muddle. |
| `muddle [ARMS]` | It starts on the seed's next muddle, or on the one that you type. |
| `help` | It explains the rules and the commands. |
| `quit` | It ends the game. Nothing is saved, so your tricks end with it. |

### Sharing a muddle

In `muddle 2 #1# 4 3 6 #5# 8 7`, the digits are all eight arms, in order from sleeve 1 to sleeve 8.
Write `#4#`, `#4` or `4#` for an arm whose sleeve is inside out. Every arm has to be in the wrong
sleeve, with two to six sleeves inside out. To race a friend on the very same puzzle, use their seed
too.

About a third of seeds deal wriggles that can undo only half of all muddles, and the other half are
refused. The refusal names two arms to swap, which works whether you move their `#` marks or leave
them in place.

You can paste a line from a chat. The curly marks `’` and `‘` work as `'`, and whatever Unicode
counts as white space, such as a no-break space, works as an ordinary space. A character that isn't
white space is part of its word, even one that you can't see, such as the zero-width U+200B. So if a
pasted line looks right and is refused, type it afresh.

## What's proved

In short, the puzzle can always be won, a trick does just what its wriggles do, and a lesson keeps
its promise. The rules below hold for every seed, whatever you type, and `stet prove` checks them.
They cover what the game does with a command. Reading your line, printing the right words and
finishing the reply are only tested.

### Moves and tricks

- Every sleeve always holds exactly one arm.
- A wriggle sends the arms around its ring, each with its twist, and then turns its cuffs.
- From any position, a sequence or a trick has precisely the effect of its wriggles performed in
  order, however it's nested, repeated or reversed.
- Naming or forgetting a trick doesn't move the octopus, or change what another trick does. A
  forgotten name is gone.
- `try` works out the true effect of its moves, and the rings that the arms go around.

### Muddles

- Your three or four wriggles can always dress the octopus, from any muddle and after any moves.
- Every muddle has each arm in the wrong sleeve, and two to six sleeves inside out. That's checked
  on every deal, and whenever you type one.
- A typed muddle is taken just when it's all wrong in that way and your wriggles can undo it.
- Once it's taken, each arm and cuff is as you gave it, and there's nothing to undo. Your wriggles,
  tricks and latest moves stay, and so do the muddles that a bare `muddle` goes on to give.
- When a refusal names two arms, the muddle with just those two swapped is taken, and no earlier
  pair of sleeves would do. That's checked on every such refusal, by trying the swaps with the marks
  moved and left in place.

### Lessons

- A lesson from `teach` or `aim` fixes its sleeve, and restores every sleeve that was done when you
  asked.
- If you type `do` straight away, it does just that. Once the octopus has moved, `do` plays the
  latest moves and promises nothing.
- `teach` has a lesson for every sleeve that isn't done, and no sequence does the job in fewer
  moves.
- A bare `teach` picks the sleeve with the shortest lesson, and the lowest of those that tie.

### Aims

- `aim` gives a set-up of dealt wriggles, one move of the trick, and the set-up put back. That move
  may be backwards or have a count.
- No set-up of wriggles has fewer moves, though one that uses your tricks might.
- `aim` says that no set-up can do it only if no set-up of wriggles can, however long.
- Where set-ups are equally short, it takes the lowest sleeve, then the first trick in your list,
  and then the smallest sum of counts in the set-up and the trick's move.
- In the set-up and the trick's move, a move that's the same both ways goes forwards.

### Other commands

- `try`, `teach`, `aim`, `look` and `help` don't move the octopus, or change your tricks.
- `undo` takes back the last line of moves, and `restart` goes back to the muddle that you were
  given or typed. Both keep your tricks.
- No command changes the seed, and a game uses no clock or chance beyond it.

### Refusals

A line that's refused changes nothing. So after a refused `teach` or `aim`, `do` still plays the
moves from before it. Once a command has been read, it's refused only in these cases:

- It uses an unknown name, or gives a name that's taken.
- It forgets a wriggle, or a trick that another trick uses.
- It types a muddle that breaks the rules above.
- It has nothing to work on: no latest moves, nothing to undo, a sleeve that's already done, no
  tricks to aim, or no set-up that works.

## What's only tested

`stet test --scripts` checks the rest. Among other things, it plays whole games against a
pencil-and-paper model that knows only what's on the screen, and it plays the game shown above.

### Reading and printing

- What you type is read correctly, with any white space and any of the three marks for backwards.
- The pictures, summaries, lessons and counts of moves are printed truthfully. That includes what a
  summary says about repeats, and about the sleeves that it would fix or spoil.
- `look` lists your tricks truthfully, from the oldest.
- A refused `aim` or `muddle` gives the right reason.

### Dealing

- A dealt wriggle is one ring of three to five arms, and the hand follows the rules in NOTES.md.
- A seed deals the same puzzle from one release to the next.
- The seed that `look` shows deals the same wriggles and first muddle again.

### Finishing

- Every reply finishes, without a crash.
- Dealing ends, though it scrambles at random until the muddle is all wrong.
- When a muddle is out of reach, there's always some swap to advise.

### Speed

Tests hold the hardest hands that we know of, and random ones, to budgets of work and memory.

- Teaching a whole game usually takes a few milliseconds. The worst lesson in the first 100,000
  seeds takes about 0.05 s and 11 MB.
- Each trick is more moves to try. On the hardest hands, a lesson takes up to about 0.3 s with
  thirty tricks, and about 2 s with a thousand.
- With a hundred of the costliest tricks, `aim` replies in under 0.05 s, even to refuse.
- A typed muddle usually takes a few milliseconds, whatever your tricks. The slowest that we saw in
  900,000 seeds took about 0.2 s, and so did the slowest advice on what to swap, in a million.
