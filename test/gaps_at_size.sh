#!/bin/sh
# With 5% of cells blank, 100 columns of 2,000 rows have to take seconds at most.
set -e
stet build bench/main.stet -o tmp/bench
timeout 10 tmp/bench 100 2000 2 5
