#!/bin/sh
# Checks the depths that README.md says will fit the stack.
set -e
stet build bench/depth.stet -o tmp/depth
tmp/depth fuse 17
tmp/depth run 50000

# README.md names no build, so it promises these too.
stet run bench/depth.stet --wasm -- run 50000
stet run bench/depth.stet -- fuse 17
