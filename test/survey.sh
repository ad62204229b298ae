#!/bin/sh
# Runs a curator's survey through the built program, $PROGRAM, on one core and on several. The sums
# are those of what it printed when it played every turn on the machine, and used no threads.
set -eu

: > new
printf 'wear run switch 12-36\nwear tens cam 20-38\nreels 7\n' > worn
echo 'part ones 45 280' > sluggish
for circuit in single double triple homer out run tens hundreds; do
  printf 'wear %s cam 0-16\nwear %s switch 0-16\n' $circuit $circuit
done > uneven
cat > recut <<END
motor 1500
cam run 53-68 113-128 173-188 233-248
cam tens 274-289
cam hundreds 314-329
wear run switch 5-20
wear tens cam 4-22
wear single cam 0-14
wear out switch 2-13
END

# The setting in the middle holds for the whole game, and interrupts the quick reader.
cp worn log
awk 'BEGIN {
  split("single single double triple homer out out out out out out", kinds)
  for (i = 0; i < 1000000; i++) {
    state = (state * 69069 + 1) % 4294967296
    at += 1000 + int(state / 65536) % 5000
    printf "hit %.0f %s\n", at, kinds[1 + int(state / 256) % 11]
    if (i == 600000) print "wear double cam 0-26"
  }
}' >> log

expect_sum() {
  expected=$1
  shift
  for cores in 1 4; do
    found=$(STET_CORES=$cores timeout 100 "$PROGRAM" "$@" | cksum)
    [ "$found" = "$expected" ] || { echo "$* on $cores cores: got $found"; exit 1; }
  done
}

expect_sum '677112711 514' trial new --brief --innings 5000000
expect_sum '816049711 956' trial worn --brief --innings 5000000
expect_sum '3387510163 859' trial sluggish --brief --innings 5000000
expect_sum '1353364290 876' trial uneven --brief --innings 5000000
expect_sum '3142039576 873' trial recut --brief --innings 5000000
expect_sum '1934451299 359' play log --brief
expect_sum '60273846 546112289' play log

# The cores wait for a reader that pauses, and stop if it leaves or the disk is full.
head -n 5000 log > short
test "$("$PROGRAM" play short | { sleep 1; cksum; })" = "$(STET_CORES=1 "$PROGRAM" play short | cksum)"
{ timeout 100 "$PROGRAM" play log || echo $? > code; } | head -n 1 > out
test "$(cat code)" = 141
if [ -c /dev/full ]; then
  timeout 100 "$PROGRAM" play log > /dev/full 2> err || echo $? > code
  test "$(cat code)" = 3
  grep -q 'output was lost' err
fi

# A timed game is the sheet cut by hand, with one more line, wherever in the cores' shares of 480
# plays it ends. These balls come a millisecond apart, so they have long waits for the motor.
awk '$1 == "hit" { print "hit", ++at, $3 }' short | head -n 4000 > waiting
cat waiting worn > timed
for plays in 0 1 479 480 481 959 960 961 1439 1440 1441 1920 3998; do
  timer=$plays
  line=$(printf 'Timer    ran out at %d.%03d s, with %d hits unplayed' \
    $((timer / 1000)) $((timer % 1000)) $((4000 - plays)))
  awk -v plays=$plays 'NR <= plays' waiting | cat worn - | "$PROGRAM" play > out
  sum=$(awk -v line="$line" '{ print } /^Reels/ { print line }' out | cksum)
  expect_sum "$sum" play timed --timer $timer
done

echo 'hit 5 out' >> log
"$PROGRAM" play log 2> err || echo $? > code
test "$(cat code)" = 2
grep -q 'line 1000005: this hit is earlier' err

# That line is still refused if the game would be over long before it.
code=0
"$PROGRAM" play log --timer 0 > out 2> err || code=$?
test "$code $(cat out err)" = '2 cabinet: line 1000005: this hit is earlier than the one before it'
