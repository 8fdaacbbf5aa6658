# Notes

## Open questions
- **Does being inside out stay with the sleeve, or travel with the arm?** SPEC.md doesn't say. Here
  it travels: an arm that leaves an inside-out sleeve carries the twist to its next one. If it
  stayed, the cuffs would depend only on whether each wriggle had been done an odd number of times,
  and there'd be no cuff tricks to discover.
- **May a wriggle be done backwards?** SPEC.md says that the octopus knows only three or four. Here
  it may, since that's the same as doing the wriggle forwards a few more times.
- **Should tricks outlive the program?** SPEC.md names no file, so nothing is saved.

## Rules that must always hold
1. Every sleeve always holds exactly one arm.
2. A trick that I name does precisely what its wriggles do, performed in order.
3. Every muddle that I'm given can be reached, and so undone, by the wriggles that I was dealt.
4. A muddle has every arm in the wrong sleeve, and some sleeves inside out.
5. Whenever I ask, I'm taught a trick that fixes the sleeve and keeps all those that I've done.
6. A summary tells the truth about a sequence, and asking for one doesn't move the octopus.
7. The same seed deals the same puzzle.
