#!/bin/sh
# Times trials of the built program, $PROGRAM, with seeds that a survey can't take in one go.
set -eu

now() { echo $(($(date +%s%N) / 1000000)); }

# Takes a sheet and its innings, and then a usual seed and a rare one, each with its count.
expect_alike() {
  start=$(now)
  "$PROGRAM" trial "$1" --brief --innings "$2" --seed "$3" > usual
  middle=$(now)
  "$PROGRAM" trial "$1" --brief --innings "$2" --seed "$5" > rare
  usual_ms=$((middle - start)) rare_ms=$(($(now) - middle))
  grep -q "played, $4 miscounted" usual
  grep -q "played, $6 miscounted" rare

  # This leaves room for a busy machine.
  if [ $rare_ms -gt $((4 * usual_ms + 1000)) ]; then
    echo "$1: seed $5 took $rare_ms ms, and seed $3 only $usual_ms"
    exit 1
  fi
}

cat > worn <<END
wear single cam 0-22
wear out cam 0-24
wear out switch 0-26
wear run cam 0-28
wear run switch 0-30
END
expect_alike worn 50000000 1256 45,498,750 1257 45,498,971
