#!/bin/sh
# Catches a change that makes tables with gaps much slower. The limits are for these tables alone,
# since no time is promised in general.
set -e
stet build bench/main.stet -o tmp/bench
timeout 10 tmp/bench 100 2000 2 5

# The fewest milliseconds that three runs take on one core.
best_time() {
  for _ in 1 2 3; do
    start=$(date +%s%N)
    STET_CORES=1 tmp/bench "$@" > /dev/null
    echo $((($(date +%s%N) - start) / 1000000))
  done | sort -n | head -n 1
}

# A table that needs many tests is slow enough already, so gaps mustn't make it many times slower.
for shape in "positive 50 2000 3" "positive 80 2000 2"; do
  whole=$(best_time $shape)
  gappy=$(best_time $shape 5)
  echo "$shape: $whole ms, and $gappy ms with gaps"
  test "$gappy" -le $((8 * whole))
done
