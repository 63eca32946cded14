#!/bin/sh
# Checks that a three-hour show on twenty desks fits in 500 MB. It needs GNU time, and is too slow
# for the gate, so run it by hand: stet build && PROGRAM=tmp/main slow/three_hours.sh
set -eu

folder=$(mktemp -d)
trap 'rm -r "$folder"' EXIT
awk 'BEGIN { for (i = 0; i < 3000; i++) print 60 + int(i * 3.6) "s 2s both Q" }' > "$folder/show"

for faults in '--loss 90' '--crash 0 --seed 7 --unplug manager:0.25s-4h'; do
  for output in '' --summary; do
    env time -f %M -o "$folder/kilobytes" \
      "$PROGRAM" "$folder/show" --lighting 10 --sound 10 --standby 4h $faults $output > /dev/null
    echo "$faults $output: $(cat "$folder/kilobytes") KB"
    [ "$(cat "$folder/kilobytes")" -lt 488000 ]
  done
done
