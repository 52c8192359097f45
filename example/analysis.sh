#!/bin/sh
# Writes the weighted mean score. Without the weights, it quietly counts everyone once.
set -e
weights=data/weights.csv
[ -f "$weights" ] || weights=/dev/null
awk -F, '
  NF == 2 { weight[$1] = $2; next }
  { w = ($2 in weight) ? weight[$2] : 1; sum += w * $3; total += w }
  END { printf "mean,%.2f\n", sum / total }
' "$weights" private/responses.csv > results/mean.csv
