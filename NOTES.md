# Notes

## Open questions
- **Does being inside out stay with the sleeve, or travel with the arm?** SPEC.md doesn't say. Here
  it travels: an arm that leaves an inside-out sleeve carries the twist to its next one. If it
  stayed, the cuffs would depend only on whether each wriggle had been done an odd number of times,
  and there'd be no cuff tricks to discover.
- **May a wriggle be done backwards?** SPEC.md says that the octopus knows only three or four. Here
  it may, since that's the same as doing the wriggle forwards a few more times.
- **Should tricks outlive the program?** SPEC.md names no file, so nothing is saved.
- **Should `do` be refused when its lesson no longer applies?** Here it plays the latest moves, even
  after a refused `teach`, an `undo` or a new `muddle`. So `teach` and `do` after a win play the
  last moves again, and may undress the octopus, though `undo` takes that back. To refuse that `do`,
  a refused `teach` would have to clear the latest moves, which rule 8 forbids.
- **How long may a lesson take?** SPEC.md sets no limit. Here a lesson is always the shortest, even
  though that takes seconds on a rare hand with a thousand tricks.

## Rules that must always hold
1. Every sleeve always holds exactly one arm.
2. A trick that I name does precisely what its wriggles do, performed in order.
3. Every muddle that I'm given can be reached, and so undone, by the wriggles that I was dealt.
4. A muddle has every arm in the wrong sleeve, and some sleeves inside out.
5. Whenever I ask, I'm taught a trick that fixes the sleeve and keeps all those that I've done.
6. A summary tells the truth about a sequence, and asking for one doesn't move the octopus.
7. The same seed deals the same puzzle.
8. A line that's refused changes nothing, and `undo` and `restart` take me back to where I was.

## Other rules that a player would notice
- A sleeve is done when it holds its own arm and is the right way out.
- A wriggle sends three to five arms around one ring, and then turns one or two cuffs on that ring.
- The dealt wriggles can bring any arm to any sleeve. No two have the same sleeves, some pair shares
  just one, and at least one turns a single cuff.
- A muddle has two to six sleeves inside out. The seed also decides the muddles that `muddle` gives.
- A seed is any whole number that fits in 64 signed bits. A count is one from 1 up.
- Each word of a sequence is one move, even a trick or `jig3`. That's how a win is counted, and how
  a lesson is shortest. Moves that were undone don't count.
- A lesson may use your tricks, and may disturb done sleeves along the way. Its promise is about the
  position in which you asked. Of equally easy sleeves, `teach` picks the lowest. Of equally short
  lessons it may show any, and another release may show another.
- Capitals don't matter. A name is made of a to z and hyphens, begins with a letter, and can't be a
  command.
- The mark for backwards may be curly, and may come before the count or after it. `do MOVES` is the
  same as `MOVES`.
- A name that's in use has to be forgotten before it's given again, and a trick can't be forgotten
  while another is written in terms of it.
- A bare `do` or `name NAME` means the moves that were last tried, taught or done. Forgetting a
  trick that they use forgets them too.
- A line with a mistake is refused whole, with a reason on standard output, and the game goes on.
- There's no prompt: a blank line ends each reply. The game goes on after a win, until `quit` or the
  end of the input, and exits with 0. A bad option or unreadable input exits with 2.
