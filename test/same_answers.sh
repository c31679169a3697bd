#!/bin/sh
# The benchmark's tables get these removals to the last digit, on one core and on all of them.
set -e
stet build bench/main.stet -o tmp/same_answers

expect_answer() {
  line="$2 links, and removals with the fingerprint $3"
  STET_CORES=1 tmp/same_answers $1 | grep -x "$line"
  tmp/same_answers $1 | grep -x "$line"
}

expect_answer "100 2000 2" 197 3c0ea316f2a59d5b
expect_answer "positive 50 2000 3 5" 127 c05ba64dff478f82

# This one is too wide for the sums that tests with gaps share.
expect_answer "210 500 2 5" 383 83a5f9441cd1eebb
