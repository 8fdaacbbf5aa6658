#!/bin/sh
# Plays the built program, $PROGRAM. It runs in an empty folder.
set -eu

expect_text() {
  grep -qF -- "$1" out || { echo "expected '$1', but got: $(tail -n 20 out)"; exit 1; }
}

"$PROGRAM" --help > out
expect_text usage

echo "jig' jig' waggle flop' waggle jig jig flop' zip" | "$PROGRAM" --seed 7 > out
expect_text 'Eight sleeves, all right!'

# Each lesson fixes at least one more sleeve, so eight are enough.
lessons() { for _ in 1 2 3 4 5 6 7 8; do printf 'teach\ndo\n'; done; }

for seed in $(seq 1 200) -1 9223372036854775807; do
  lessons | "$PROGRAM" --seed="$seed" > out
  expect_text 'Eight sleeves, all right!'
done

# Players pass seeds on, so each has to keep its wriggles, its first muddle and those that follow.
for seed in $(seq -50 50); do
  printf 'muddle\nmuddle\n' | "$PROGRAM" --seed="$seed"
done | grep -E '^  (cuff|arm) | moves arms ' | cksum > out
expect_text '2179451503 51956'

# A million moves on one line. Eight jigs change nothing.
{ printf 'try '; yes jig | head -n 1000000 | tr '\n' ' '; echo; } | "$PROGRAM" --seed 7 > out
expect_text 'It changes nothing.'

# Two thousand tricks, each made of the one before it twice over, and then lessons that use them.
{
  echo 'name t0 = flop'
  seq 1 2000 | awk '{ print "name t" $1 " = t" $1 - 1 " jig t" $1 - 1 " waggle zip" }'
  lessons
} | tr '0-9' 'a-j' | "$PROGRAM" --seed 7 > out
[ "$(grep -c 'has learned a trick' out)" = 2001 ]
expect_text 'Eight sleeves, all right!'

# A million arms on one line.
{ printf 'muddle '; yes '#1#' | head -n 1000000 | tr '\n' ' '; echo; } | "$PROGRAM" --seed 7 > out
expect_text 'Give all eight arms in order'
