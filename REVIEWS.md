# Reviews

## 2027-01-07, at 0cd4b6c
No bug was found. All of this was tried on the built program:

- 2,000 random games that mix moves with the commands, checked against a separate model that reads
  only the screen. It checked pictures, summaries, lessons' tables, counts of moves, lists of
  tricks, `undo` and `restart`, names that are forgotten and given again, which typed muddles are
  taken, and that nothing typed changes the seed's next muddles. Brute force found nothing shorter
  than the short lessons and set-ups.
- Two typed muddles on each of 20,000 more seeds, taught to a win in random orders of sleeves, and
  the eight hardest hands with up to 1,000 tricks. Every deal ended, no typed muddle took 0.1 s, and
  no lesson with up to 100 tricks took 0.3 s.
- Odd text: CRLF, tabs, a byte order mark, NUL, escapes, bad UTF-8, misplaced marks, and counts,
  sleeves and seeds at and past their limits. Also closed or unreadable input, a terminal, and the
  game piped into itself.
- Size: a line of a million moves, 200,000 undos, a name of a million letters, and tricks nested
  20,000 deep with the largest count. Each took under a second.

For the owner to decide. None of these breaks a rule in NOTES.md:

- `muddle` throws away the game in progress without asking, and `undo` can't bring it back. A bare
  one typed in place of `muddle ARMS` or `restart` loses every move made so far.
- The ticket says that every reply should come within a second, and `teach` can miss that. With seed
  1833 and the thousand tricks in test/hard_hands.sh, it took 1.9 s. It's an open question in
  NOTES.md.
- A muddle that's out of reach is refused with "Try swapping two of the arms". About a quarter of
  such swaps put an arm in its own sleeve, and so get a second refusal. All the others worked.

## 2027-01-07, at 21a0e30
No bug was found. This review looked where the one above didn't, again on the built program:

- Every seed that the game can pick by itself, from 0 to 999,999. Each deal ended, each hand follows
  the rules in NOTES.md, and its first two muddles are all wrong. 31.5% of the hands reach only half
  of the muddles. In 200 games without `--seed`, the printed seed dealt the same game again.
- The worst cases, in place of random ones. For 200 of the weakest hands among those seeds, a
  separate search listed every position that they reach, which is always all or half, and up to 22
  moves away. The farthest muddles were each taken within 0.2 s. The farthest last cuffs were taught
  in just as many moves as that search needed. With tricks chosen not to help, the slowest lessons
  took about 0.25 s with thirty, 0.4 s with a hundred and 2.5 s with a thousand, much as README.md
  says.
- How lines are read, and which refusal comes first. About 100,000 lines, most with a mistake, were
  checked against a model of the rules, and so were all 40,320 orders of the arms on eight seeds,
  with random cuffs and slips. 5,800 aims were checked against every set-up of at most one move,
  including the order in which ties are broken.
- Live input and output: a line sent only after the last reply, a byte at a time, non-blocking
  pipes, a slow reader, stopping and resuming, `quit` with the input still open, and a full disk,
  which is reported and exits with 101. Memory didn't grow over 12,500 muddles in one sitting.

For the owner to decide, as well as the three above. None of these loses anything or gives a wrong
answer:

- The seed is printed only in the game's first line, and neither `look` nor `help` shows it. To race
  a friend or retry a muddle tomorrow with the same wriggles, a player has to scroll back for it.
- A no-break space, which text pasted from a chat may have, doesn't separate words. With one in
  `muddle 2 #1# 4 3 6 #5# 8 7`, the refusal gives as its example a line that looks just the same.
- NOTES.md says that the mark for backwards may be curly. That holds for the apostrophe in `jig’`,
  but the opening quote in `jig‘` is refused as not a move.
