# Reviews

## 2027-01-07, at 0cd4b6c
No bug was found. All of this was tried on the built program:

- 2,000 random games that mix moves with the commands, checked against a separate model that reads
  only the screen. It checked pictures, summaries, lessons' tables, counts of moves, lists of
  tricks, `undo` and `restart`, names that are forgotten and given again, which typed muddles are
  taken, and that nothing typed changes the seed's next muddles. Brute force found nothing shorter
  than the short lessons and set-ups.
- Two typed muddles on each of 20,000 more seeds, taught to a win in random orders of sleeves, and
  the eight hardest hands with up to 1,000 tricks. Every deal ended, no typed muddle took 0.1 s, and
  no lesson with up to 100 tricks took 0.3 s.
- Odd text: CRLF, tabs, a byte order mark, NUL, escapes, bad UTF-8, misplaced marks, and counts,
  sleeves and seeds at and past their limits. Also closed or unreadable input, a terminal, and the
  game piped into itself.
- Size: a line of a million moves, 200,000 undos, a name of a million letters, and tricks nested
  20,000 deep with the largest count. Each took under a second.

For the owner to decide. None of these breaks a rule in NOTES.md:

- `muddle` throws away the game in progress without asking, and `undo` can't bring it back. A bare
  one typed in place of `muddle ARMS` or `restart` loses every move made so far.
- The ticket says that every reply should come within a second, and `teach` can miss that. With seed
  1833 and the thousand tricks in test/hard_hands.sh, it took 1.9 s. It's an open question in
  NOTES.md.
- A muddle that's out of reach is refused with "Try swapping two of the arms". About a quarter of
  such swaps put an arm in its own sleeve, and so get a second refusal. All the others worked.
