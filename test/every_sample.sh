#!/bin/sh
# Runs the optimized package on 100 million samples of each type. The program fails if a stepped
# phase is outside its bound, or if a profile isn't the one that direct evaluation gives.
set -e
stet build bench/every_sample.stet -o tmp/every_sample --quiet
tmp/every_sample
