#!/bin/sh
# Tries README.md's depths in releases, each of which proves the package. Run it from the top.
set -e
sh test/depth.sh --release

# Unlike a development build, a release has room for the deepest table that the notation allows.
stet run tests/depth.stet --release --wasm -- parse_table 1999
