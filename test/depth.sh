#!/bin/sh
# Only an optimized build shows how much stack fusing takes, since that depends on what's inlined.
set -e
stet build bench/depth.stet -o tmp/depth
test "$(tmp/depth)" = 131072
