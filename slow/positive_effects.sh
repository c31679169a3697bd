#!/bin/sh
# 100 columns of 2,000 rows, each with three positive causes and 5% of cells blank, take about 60
# million tests. They have to take under a minute, and give the removals that working out every
# test from its rows gives. Run this from the project's top.
set -e
stet build bench/main.stet -o tmp/bench
timeout 60 tmp/bench positive 100 2000 3 5 > tmp/positive_effects.txt
cat tmp/positive_effects.txt
grep -qx "268 links, and removals with the fingerprint d56b1b1a2d38ceda" tmp/positive_effects.txt
