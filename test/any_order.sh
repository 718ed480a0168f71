#!/bin/sh
# Runs the optimized package on a million batches with gaps, in three orders, and then on a million
# that fill the gaps. That takes seconds, and would take hours if each batch visited every gap.
set -e
stet build bench/any_order.stet -o tmp/any_order --quiet
timeout 120 tmp/any_order
