#!/bin/sh
# Times trials of the built program, $PROGRAM, with seeds that a survey can't take in one go.
set -eu

now() { echo $(($(date +%s%N) / 1000000)); }

# Takes a sheet and its innings, and then a usual seed and a rare one, each with its count.
expect_alike() {
  start=$(now)
  "$PROGRAM" trial "$1" --brief --innings "$2" --seed "$3" > usual
  middle=$(now)
  "$PROGRAM" trial "$1" --brief --innings "$2" --seed "$5" > rare
  usual_ms=$((middle - start)) rare_ms=$(($(now) - middle))
  grep -q "played, $4 miscounted" usual
  grep -q "played, $6 miscounted" rare

  # This leaves room for a busy machine.
  if [ $rare_ms -gt $((4 * usual_ms + 1000)) ]; then
    echo "$1: seed $5 took $rare_ms ms, and seed $3 only $usual_ms"
    exit 1
  fi
}

cat > worn <<END
wear single cam 0-22
wear out cam 0-24
wear out switch 0-26
wear run cam 0-28
wear run switch 0-30
END
expect_alike worn 50000000 1256 45,498,750 1257 45,498,971

# With these seeds, the first draw for a hit, or for wear, is 0 and has to be made again.
hit_freak=14092058508772706262
wear_freak=5382687378899015554
expect_alike worn 10000000 1 9,098,852 $hit_freak 9,099,753
expect_alike worn 10000000 1 9,098,852 $wear_freak 9,100,432

# This cabinet never comes to that draw, so it's always just ahead.
printf 'cam tens\nwear hundreds cam 0-40\n' > idle
expect_alike idle 10000000 1 1,338,339 $wear_freak 1,338,669

# This one's playbook fills just before the trial's end with seed 1, and not with seed 2.
lobes=$(seq 0 2 30 | awk '{ printf " %d-%d", $1, $1 + 1 }')
printf 'motor 16200\npart runners 5 1\nwear single cam 0-41\ncam single%s\n' "$lobes" > varied
expect_alike varied 2600000 2 1,755,499 1 1,753,146
