# Notes

## Open questions
None.

## Rules that must always hold
1. Every sleeve always holds exactly one arm.
2. A trick that I name does precisely what its wriggles do, performed in order.
3. Every muddle, given or typed, has every arm in the wrong sleeve and some sleeves inside out. It
   can be reached, and so undone, by the wriggles that I was dealt.
4. The same seed deals the same puzzle, and `look` shows that seed. Starting with it deals the same
   wriggles and the same first muddle.
5. A line that's refused changes nothing at all.
6. A line gets the same reply, and has the same effect, whichever white space separates its words
   and whichever of `'`, `’` and `‘` it uses.
7. `undo` takes me back to where I was, and `restart` to the muddle that I was given or typed.
8. A summary tells the truth about a sequence.
9. Asking for a summary or an aim never moves the octopus or changes my tricks.
10. Whenever I ask `teach`, I'm taught a trick that fixes the sleeve and keeps all those that I've
    done.
11. An aimed lesson is always a set-up of wriggles, one move of the trick and that set-up put back,
    and doing it straight away fixes its sleeve and keeps every sleeve that was done.
12. No shorter set-up of wriggles would do, and I'm told that no set-up can do it only when no
    set-up of wriggles can.
13. Once a typed muddle is taken, the octopus is exactly as I typed it. Typing one never changes my
    wriggles or tricks, or the muddles that a bare `muddle` goes on to give.
14. When I'm told to swap two arms, the muddle with just those two swapped is taken, whether the `#`
    marks move with the arms or stay in place.

## Other rules that a player would notice
Dealing:
- A seed is any whole number that fits in 64 signed bits.
- A wriggle turns one or two cuffs, which are on its own ring.
- The dealt wriggles can bring any arm to any sleeve. No two have the same sleeves, some pair shares
  just one, and at least one turns a single cuff.

Typing a line:
- Capitals don't matter. A name is made of a to z and hyphens, begins with a letter, and can't be a
  command. On any line, `=` is a word of its own, with or without spaces.
- A line ends only at LF or CR LF, and not at U+0085 or U+2028. A line of nothing but white space is
  blank.
- A count is a whole number from 1 up that fits in 64 signed bits. The mark for backwards may come
  before it or after it, and is always printed back as `'`.
- `do MOVES` is the same as `MOVES`.
- Forgetting a trick that the latest moves use forgets them too.

Muddles:
- A new muddle, given or typed, gets the same reply. It replaces the old one without asking, leaves
  nothing to undo, counts moves afresh and keeps the latest moves.
- `muddle ARMS` is refused for the first of these: not eight words that are each an arm, an arm
  given twice, an arm in its own sleeve or not two to six inside out, and a muddle that the wriggles
  can't reach. Its reply comes within a second, however many tricks there are.
- The two arms to swap are named in the order typed. Of the swaps that work, the advice takes the
  lowest first sleeve, and then the lowest second sleeve.

Lessons:
- A lesson may use your tricks, and may disturb done sleeves along the way.
- `teach` has no time limit. Of equally short lessons it may show any, and another release may show
  another.
- `aim NAME` takes a trick or a wriggle, without a count or mark. A lone word that begins with a
  digit is SLEEVE.
- Any tie between aims that README.md doesn't settle may go either way.
- The put back flips every direction, so a move that's the same both ways is written backwards
  there.
- `aim` is refused for the first of these: more than two words or a misshapen NAME, a SLEEVE that
  isn't 1 to 8, an unknown NAME, a SLEEVE that's done, a won game, no NAME and no tricks, and no
  set-up that works. A command's word is shaped like a name, so `aim undo` is an unknown NAME.
- With up to a hundred tricks, every reply to `aim` comes within a second.

Replies:
- A line with a mistake gets its reason on standard output, and the game goes on.
- A blank line ends each reply.
- A win doesn't count the moves that were undone.
- The game goes on after a win, until `quit` or the end of the input, and exits with 0. A bad option
  or unreadable input exits with 2.
