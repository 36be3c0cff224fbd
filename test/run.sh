#!/bin/sh
# Runs the built program, $PROGRAM, with its C module. Out holds the track until :50.
set -eu

cat > shuttle.json <<'END'
{"single_tracks": [{"stations": ["A", "B"]}],
 "lines": [
   {"name": "Out", "passengers": 9, "calls": [{"at": "A"}, {"at": "B", "run": 50}]},
   {"name": "Back", "passengers": 2, "calls": [{"at": "B"}, {"at": "A", "run": 10}]}]}
END
"$PROGRAM" shuttle.json > out
grep -q 'B  :50  Back  to A' out

code=0
sed 's/50/51/' shuttle.json | "$PROGRAM" > out 2> err || code=$?
test "$code" = 1
test ! -s out
grep -q 'Out and Back conflict on single track A - B' err
