#!/bin/sh
# Runs large shows through the built program, $PROGRAM, in an empty folder.
set -eu

# A long, rough show. Its timeline is checked here too, without relying on the program's own audit.
"$PROGRAM" --cues 50000 --loss 40 --repeat 30 --crash 30 --timeline --summary > out
grep -q '^Audit passed' out
awk '
  function broken(rule) { print rule ": " $0; failed = 1 }
  $3 == "calls" { deadline[$5] = $10 + 0 }
  $3 == "FIRES" {
    if ($5 + 0 <= fired[$2]) broken("twice or out of order")
    if ($1 + 0 >= deadline[$5 + 0]) broken("late")
    fired[$2] = $5 + 0
    firings++
  }
  $3 == "logs" { if ($5 != ++logged[$2]) broken("a gap in the log"); entries++ }
  END { exit failed || entries != 150000 || firings < 50000 }
' out

# The same on standby. No cue plays outside its time, and each GO comes just at that time.
"$PROGRAM" --cues 50000 --standby 10s --loss 40 --repeat 30 --crash 30 --timeline --summary > out
grep -q '^Audit passed' out
awk '
  function broken(rule) { print rule ": " $0; failed = 1 }
  $3 == "calls" { start[$5] = $11 + 0; deadline[$5] = $14 + 0 }
  $3 == "gives" {
    for (i = 7; i <= NF; i++) if ($1 + 0 != start[$i + 0] || went[$i + 0]++) broken("a wrong GO")
    gos++
  }
  $3 == "FIRES" {
    if ($1 + 0 < start[$5 + 0] || $1 + 0 >= deadline[$5 + 0]) broken("early or late")
    firings++
  }
  END { exit failed || gos < 20000 || firings < 50000 }
' out

# A month on standby.
echo '30d 1s both Bows' > distant
"$PROGRAM" distant --standby 365d --crash 0 > out
grep -Eq '^  1  Bows +fired +fired +fired$' out

# A desk asks for a cue all through a day's outage, and still plays it.
echo '1d 1s sound Bows' > day
"$PROGRAM" day --lighting 0 --standby 365d --seed 7 --unplug sound-1:0.3s-1d > out
diff - out << 'END'
cue  instruction  sound-1
  1  Bows         fired

node     crashes  fired  passed  skipped (late)  skipped (missing)  in doubt
sound-1        0      1       0               0                  0         0

Audit passed: every cue is logged, and none fired twice, late or out of order.
END

# A cable that's out for most of a long, rough show. The desk gets nothing once the messages that were
# on their way have landed, and its log is still completed.
"$PROGRAM" --cues 50000 --unplug sound-1:1h-12h --loss 40 --repeat 30 --timeline --summary > out
grep -q '^Audit passed' out
awk '
  $2 == "sound-1" && $3 == "FIRES" { firings[($1 + 0 >= 3604) + ($1 + 0 >= 43200)]++ }
  $2 == "sound-1" && $3 == "logs" { entries++ }
  END { exit firings[0] < 500 || firings[1] > 0 || firings[2] < 500 || entries != 50000 }
' out

# A cable that's out for a year after the show, with a thousand heartbeats a second.
"$PROGRAM" --unplug manager:0s-365d --heartbeat 1ms --timeline > out
grep -Eq '^31536000.000s +manager +is plugged back in$' out
grep -Eq '^sound-1 +[0-9]+ +0 +0 +0 +12 +0$' out

# A thousand nodes.
"$PROGRAM" --cues 200 --lighting 500 --sound 500 --summary > out
grep -q '^sound-500 ' out

# The most nodes, and the most made-up cues, that are allowed. A sheet may be longer.
"$PROGRAM" --cues 1 --lighting 100000 --sound 100000 --summary > out
grep -q '^lighting-100000 ' out
grep -q '^sound-100000 ' out
"$PROGRAM" --cues 1000000 --lighting 0 --loss 100 --crash 0 --heartbeat 1h --summary > out
grep -Eq '^sound-1 +0 +0 +0 +0 +1000000 +0$' out
awk 'BEGIN { for (i = 0; i <= 1000000; i++) print i "s 1s sound Q" }' > long
"$PROGRAM" long --lighting 0 --loss 0 --crash 0 --heartbeat 1h --summary > out
grep -Eq '^sound-1 +0 +1000001 +0 +0 +0 +0$' out

# Thousands of cues that are live at once.
awk 'BEGIN { for (i = 0; i < 5000; i++) print "0s 1h both Go" }' > burst
"$PROGRAM" burst > out
grep -q '^5000  Go' out

# However long a run is, it doesn't cost the cue behind it.
awk 'BEGIN { for (i = 0; i < 100000; i++) print "0s 10s sound Layer" }' > layers
echo '0s 200ms lighting Flash' >> layers
"$PROGRAM" layers --lighting 1 --sound 0 --loss 0 --crash 0 --summary > out
grep -Eq '^lighting-1 +0 +1 +100000 +0 +0 +0$' out

# Output that can't be written, where the system has a device for that.
if [ -c /dev/full ]; then
  status=0
  "$PROGRAM" > /dev/full 2> errors || status=$?
  [ "$status" -eq 3 ]
  grep -q '^cues: output was lost' errors
fi
