#!/bin/sh
# Checks that separate runs draw the same picture, however many cores share the work.
set -eu

work=$(mktemp -d)
trap 'rm -rf "$work"' EXIT

stet build demo/main.stet -o "$work/demo"
for cores in 1 3 8; do
  STET_CORES=$cores "$work/demo" 0.6 2000 4 > "$work/$cores.svg"
  cmp "$work/1.svg" "$work/$cores.svg"
  STET_CORES=$cores "$work/demo" 0.6 1000 0 4 > "$work/flow-$cores.svg"
  cmp "$work/flow-1.svg" "$work/flow-$cores.svg"
  STET_CORES=$cores "$work/demo" 0.6 1000 0 4 0.5 > "$work/thin-$cores.svg"
  cmp "$work/thin-1.svg" "$work/thin-$cores.svg"
done

# The tolerance reaches the picture, which has the same lines with fewer points.
test "$(wc -l < "$work/thin-1.svg")" -eq "$(wc -l < "$work/flow-1.svg")"
test "$(wc -w < "$work/thin-1.svg")" -lt "$(wc -w < "$work/flow-1.svg")"
