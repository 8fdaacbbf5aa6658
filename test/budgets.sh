#!/bin/sh
# Checks the memory and CPU time that the built program, $PROGRAM, takes for lessons, aims, typed
# muddles and the advice on what to swap. Each game is played to a win.
# The time allowed is loose, since machines differ. src/budgets.tests counts the work closely.
set -eu

if ! command time -f '%M' -o usage true 2> /dev/null; then
  echo 'measuring memory needs GNU time' > "$SKIP_FILE"
  exit 0
fi

for _ in 1 2 3 4 5 6 7 8; do printf 'teach\ndo\n'; done > lessons

# usage: expect_won_within SEED MEGABYTES SECONDS < LINES
expect_won_within() {
  command time -f '%M %U' -o usage "$PROGRAM" --seed "$1" > out
  grep -qF 'Eight sleeves, all right!' out || { echo "seed $1 wasn't won"; exit 1; }
  read -r kilobytes seconds < usage
  megabytes=$((kilobytes / 1024))
  if [ "$megabytes" -gt "$2" ] || [ "${seconds%.*}" -ge "$3" ]; then
    echo "seed $1 took $megabytes MB and $seconds s, but may take $2 MB and $3 s"
    exit 1
  fi
}

expect_won_within 7 32 1 < lessons
expect_won_within 1833 32 2 < lessons
expect_won_within 8181 32 2 < lessons  # This takes about 11 MB and 0.05 s.

# Just two arms are left to swap, which takes twelve moves. Then come a thousand tricks that don't
# help, each made of the two before it.
{
  echo "squirm bob' jig4 bob3 bob jig2' bob' zip' jig zip jig3 bob3 jig bob3"
  seq 2 1001 | awk '
    BEGIN { print "name t0 = bob"; print "name t1 = zip" }
    { print "name t" $1 " = t" $1 - 1 " t" $1 - 2 ($1 % 7 ? " bob" : " zip") }
  ' | tr '0-9' 'a-j'
  printf 'teach\ndo\n'
} > lines
expect_won_within 1833 32 30 < lines  # This takes about 7 MB and 2 s.
[ "$(grep -c 'has learned a trick' out)" = 1002 ]

# A hundred tricks that each have the most different moves are aimed at every stage of a game. Each
# reply may take a second, and here they all share one.
{
  seq 100 | awk '{ print "name t" $1 " = waggle zip" }' | tr '0-9' 'a-j'
  for _ in 1 2 3 4 5 6 7 8; do printf 'aim\nteach\ndo\n'; done
} > lines
expect_won_within 7 32 1 < lines  # This takes about 2 MB and 0.1 s.
grep -qF '  set up:' out
grep -qF 'No set-up can do that' out

# With a thousand tricks, twenty muddles that are out of reach are refused, and then one is taken.
# These replies share one second too.
{
  seq 1000 | awk '{ print "name t" $1 " = waggle zip" }' | tr '0-9' 'a-j'
  yes 'muddle 2 #3# 4 5 6 #7# 8 1' | head -n 20
  echo 'muddle 2 #1# 4 3 6 #5# 8 7'
  cat lessons
} > lines
expect_won_within 12 32 1 < lines
[ "$(grep -c "can't undo that muddle. Try swapping arms 2 and 4." out)" = 20 ]
grep -qF 'The octopus sneezes' out

# The slowest advice that we know of, and then the game that it left alone.
{ echo 'muddle 8 4 5 7 #1# 3 #6# 2'; cat lessons; } > lines
expect_won_within 523949 32 1 < lines
grep -qF 'Try swapping arms 8 and 4.' out
