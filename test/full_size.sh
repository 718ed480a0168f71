#!/bin/sh
# Runs the optimized package on 9 hours of 64-microsecond samples for each star, and on 50 years of
# arrivals. The benchmark fails if a count, a sum or a bin is wrong.
set -e
stet build bench/main.stet -o tmp/full_size --quiet
tmp/full_size 500
