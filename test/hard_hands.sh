#!/bin/sh
# Has the built program, $PROGRAM, teach whole games, and checks the memory and CPU time they take.
# The time allowed is loose, since machines differ. src/hard_hands.tests counts the work closely.
set -eu

if ! command time -f '%M' -o usage true 2> /dev/null; then
  echo 'measuring memory needs GNU time' > "$SKIP_FILE"
  exit 0
fi

for _ in 1 2 3 4 5 6 7 8; do printf 'teach\ndo\n'; done > lessons

# usage: expect_taught SEED MEGABYTES SECONDS
expect_taught() {
  command time -f '%M %U' -o usage "$PROGRAM" --seed "$1" < lessons > out
  grep -qF 'Eight sleeves, all right!' out || { echo "seed $1 wasn't won"; exit 1; }
  read -r kilobytes seconds < usage
  megabytes=$((kilobytes / 1024))
  if [ "$megabytes" -gt "$2" ] || [ "${seconds%.*}" -ge "$3" ]; then
    echo "seed $1 took $megabytes MB and $seconds s, but may take $2 MB and $3 s"
    exit 1
  fi
}

expect_taught 7 32 1
expect_taught 1833 520 30  # This takes about 420 MB and 3 s.
expect_taught 8181 950 30  # This takes about 770 MB and 2 s.
