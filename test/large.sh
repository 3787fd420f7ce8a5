#!/bin/sh
# Runs 100,000 requests among a dozen servers whose clocks are up to 440 ms apart, and checks the
# printed history itself: its stamps never go back, and each receipt follows its sending.
set -eu

awk 'BEGIN {
  for (i = 0; i < 12; i++) printf "nodes n%d\n0s clock n%d %dms\n", i, i, 40 * i
  for (i = 0; i < 100000; i++) {
    printf "%dms request n%d n%d\n", i, i % 12, (i + 1 + int(i / 12) % 11) % 12
  }
}' > scenario

"$PROGRAM" scenario > out
tail -n 1 out | grep -q '^400000 stamped, 0 refused, 0 lost\.'

awk '
  function reject(why) { print why ": " $0; exit failed = 1 }
  $1 ~ /#/ {
    split($1, part, "#")
    if (part[1] < time || (part[1] == time && part[2] < counter)) reject("out of order")
    time = part[1]; counter = part[2]; events++

    if (last[$2] == $1) reject("a node repeats a stamp")
    last[$2] = $1

    if ($5 == "send") sent[$6] = $1
    else if (!($6 in sent) || sent[$6] == $1) reject("received no later than it was sent")
  }
  END { exit failed || events != 400000 }
' out
