# Notes

## Open questions
None.

## Rules that must always hold
1. Every sleeve always holds exactly one arm.
2. A trick that I name does precisely what its wriggles do, performed in order.
3. Every muddle, given or typed, has every arm in the wrong sleeve and some sleeves inside out. It
   can be reached, and so undone, by the wriggles that I was dealt.
4. The same seed deals the same puzzle, and `look` shows that seed. Starting with it deals the same
   wriggles and the same first muddle.
5. A line that's refused changes nothing at all.
6. A line gets the same reply, and has the same effect, whichever white space separates its words
   and whichever of `'`, `’` and `‘` it uses.
7. `undo` takes me back to where I was, and `restart` to the muddle that I was given or typed.
8. A summary tells the truth about a sequence.
9. Asking for a summary or an aim never moves the octopus or changes my tricks.
10. Whenever I ask `teach`, I'm taught a trick that fixes the sleeve and keeps all those that I've
    done.
11. An aimed lesson is always a set-up of wriggles, one move of the trick and that set-up put back,
    and doing it straight away fixes its sleeve and keeps every sleeve that was done.
12. No shorter set-up of wriggles would do, and I'm told that no set-up can do it only when no
    set-up of wriggles can.
13. Once a typed muddle is taken, the octopus is exactly as I typed it. Typing one never changes my
    wriggles or tricks, or the muddles that a bare `muddle` goes on to give.
14. When I'm told to swap two arms, the muddle with just those two swapped is taken, whether the `#`
    marks move with the arms or stay in place.

## Other rules that a player would notice
- A sleeve is done when it holds its own arm and is the right way out.
- An arm that leaves an inside-out sleeve carries the twist to its next one.
- Any wriggle or trick may be done backwards.
- Nothing is saved, so tricks last only until the program ends.
- A wriggle sends three to five arms around one ring, and then turns one or two cuffs on that ring.
- The dealt wriggles can bring any arm to any sleeve. No two have the same sleeves, some pair shares
  just one, and at least one turns a single cuff.
- A muddle has two to six sleeves inside out. The seed also decides what a bare `muddle` gives.
- A new muddle, given or typed, gets the same reply. It replaces the old one without asking, leaves
  nothing to undo, counts moves afresh and keeps the latest moves.
- `muddle ARMS` is refused for the first of these: not eight words that are each an arm, an arm
  given twice, an arm in its own sleeve or not two to six inside out, and a muddle that the wriggles
  can't reach. Its reply comes within a second, however many tricks there are.
- The refusal of a muddle that's out of reach names two arms to swap, in the order typed. Of the
  swaps that work, it takes the lowest first sleeve, and then the lowest second sleeve.
- A seed is any whole number that fits in 64 signed bits. A count is one from 1 up.
- Each word of a sequence is one move, even a trick or `jig3`. That's how a win is counted, and how
  a lesson is shortest. Moves that were undone don't count.
- A lesson may use your tricks, and may disturb done sleeves along the way. Its promise is about the
  position in which you asked. Of equally easy sleeves, `teach` picks the lowest. Of equally short
  lessons it may show any, and another release may show another.
- `teach` always gives a shortest lesson, however long that takes. With up to a hundred tricks,
  every reply to `aim` comes within a second.
- `aim NAME` takes a trick or a wriggle, without a count or mark. With no NAME it chooses among the
  tricks alone, and with no SLEEVE among those that aren't done. A lone word that begins with a
  digit is SLEEVE.
- `aim` prefers the fewest moves in the set-up, then the lowest sleeve, then the trick that `look`
  lists first, then the smallest sum of counts over the set-up and the trick's move. Any tie that's
  left may go either way.
- In a set-up and the trick's move, a move that does the same in both directions is written
  forwards. The put back flips every direction, so it has such a move backwards.
- `aim` is refused for the first of these: more than two words or a misshapen NAME, a SLEEVE that
  isn't 1 to 8, an unknown NAME, a SLEEVE that's done, a won game, no NAME and no tricks, and no
  set-up that works. A command's word is shaped like a name, so `aim undo` is an unknown NAME.
- Capitals don't matter. A name is made of a to z and hyphens, begins with a letter, and can't be a
  command. On any line, `=` is a word of its own, with or without spaces.
- A line ends only at LF or CR LF. Other white space, even U+0085 or U+2028, is just a space, and a
  line of nothing else is blank.
- The mark for backwards is `'`, `’` or `‘`, and is always printed back as `'`. It may come before
  the count or after it. `do MOVES` is the same as `MOVES`.
- A name that's in use has to be forgotten before it's given again, and a trick can't be forgotten
  while another is written in terms of it.
- A bare `do` or `name NAME` means the moves that were last tried, taught, aimed or done.
  Forgetting a trick that they use forgets them too. `do` plays them from any position, even one
  that their lesson wasn't for.
- A line with a mistake is refused whole, with a reason on standard output, and the game goes on.
- There's no prompt: a blank line ends each reply. The game goes on after a win, until `quit` or the
  end of the input, and exits with 0. A bad option or unreadable input exits with 2.
