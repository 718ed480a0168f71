#!/bin/sh
# Runs the optimized package on 300 trial stars and 3 million arrivals. The digests are those of the
# version that folded every sample on its own, and evaluated every arrival in full.
set -e
stet build bench/candidates.stet -o tmp/candidates --quiet
digests=$(tmp/candidates)
echo "$digests"
test "$digests" = "profiles 5f89267039590b16
arrivals 944c920adf10f259"
