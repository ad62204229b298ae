#!/bin/sh
# Runs large inputs through the built program, $PROGRAM.
set -eu

# The spec asks for thousands of innings a second. A million in 100 s would be 10,000.
printf 'wear run cam 0-30\nwear homer switch 0-25\n' > good
timeout 100 "$PROGRAM" trial good --innings 1000000 > out
grep -qx 'Innings  1,000,000 played, 0 miscounted' out

# A million balls wait in the trough, at the latest time that a sheet can give.
yes 'hit 1000000000000000 homer' | head -n 1000000 > long
"$PROGRAM" play long --brief > out
grep -qx 'Reels    000 after 1,000 rollovers, correct' out
test "$(head -n 100000 long | "$PROGRAM" play | grep -c '^Play ')" = 100000

# The longest timer runs out just as they're hit, and any other is too short for them all.
"$PROGRAM" play long --timer 1000000000000000 | tail -n 5 | cmp - out
"$PROGRAM" play long --timer 999999999999999 > out
grep -qx 'Timer    ran out at 999999999999.999 s, with 1000000 hits unplayed' out

# This one runs out a millisecond before the last of a million hits, while the others still wait.
{ yes 'hit 0 homer' | head -n 999999; echo 'hit 1 homer'; } > early
"$PROGRAM" play early --timer 0 --brief > out
grep -qx 'Timer    ran out at 0.000 s, with 1 hit unplayed' out
"$PROGRAM" play early --timer 0 | tail -n 6 | cmp - out

# Every cam has as many lobes as will fit, and every time is at its limit.
lobes=$(seq 0 2 358 | awk '{ printf " %d-%d", $1, $1 + 1 }')
echo 'motor 60000' > crowded
for circuit in single double triple homer out run tens hundreds; do
  echo "cam $circuit$lobes" >> crowded
  echo "wear $circuit cam 0-60000" >> crowded
  echo "wear $circuit switch 0-60000" >> crowded
done
for part in runners outs ones tens hundreds; do echo "part $part 1 60000" >> crowded; done
"$PROGRAM" trial crowded > out
grep -q '^out  *5,400,000 ' out

# Hardly any two of these turns are alike, so the game's memory fills up. The first runner to come
# home sets a switch that nothing opens, and every rest from then on has to show it.
lobes=$(seq 0 10 350 | awk '{ printf " %d-%d", $1, $1 + 5 }')
printf 'cam run\ncam out%s\nwear out cam 0-40\npart outs 5 1\nhit 0 homer\n' "$lobes" > held
yes 'hit 0 out' | head -n 19999 >> held
test "$("$PROGRAM" play held | grep -B 1 'motor  *rests' | grep -c 'run switch  *STILL SET')" = 20000

# With CRs for their line ends, the million balls are one long line.
code=0
tr '\n' '\r' < long > returns
timeout 100 "$PROGRAM" play returns > out 2> err || code=$?
test "$code $(cat out err)" = '2 cabinet: line 1: a carriage return without a line feed'

# All thirty of the crowded cabinet's settings have been changed. The motor can stay slow, and so can
# the two parts that nothing waits for.
timeout 100 "$PROGRAM" inspect crowded --innings 100 > out
test "$(grep -c 'cam has 180 lobes' out) $(grep -c 'can fall 119835 ms short' out)" = '8 8'
test "$(grep -c '# then' out)" = 27

# Now all thirty have to be repaired, and finding that may take a second of the processor's time.
echo 'motor 360' >> crowded
printf 'part %s 60000 60000\n' runners outs ones tens hundreds >> crowded
(ulimit -t 1; exec "$PROGRAM" inspect crowded --brief --innings 1) > repairs
test "$(grep -c '# then' repairs)" = 30
cat crowded repairs | "$PROGRAM" inspect > out
grep -qx 'In good condition.' out

# The million balls are read, and not played.
test "$("$PROGRAM" inspect long --brief)" = '# As it is: 0 of 10,000 innings miscounted'
