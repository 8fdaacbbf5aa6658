#!/bin/sh
# Plays the built program, $PROGRAM. It runs in an empty folder.
set -eu

expect_text() {
  grep -qF -- "$1" out || { echo "expected '$1', but got: $(tail -n 20 out)"; exit 1; }
}

"$PROGRAM" --help > out
expect_text usage

echo "jig' jig' waggle flop' waggle jig jig flop' zip" | "$PROGRAM" --seed 7 > out
expect_text 'Eight sleeves, all right!'
