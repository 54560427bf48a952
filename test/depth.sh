#!/bin/sh
# Tries each safe depth in README.md's table, in the builds that it's given for. How much stack a
# call takes depends on the build, and on what's inlined. With --release, it tries releases in place
# of development builds.
set -e

# Sets $native and $web from a call's row.
read_row() {
  row=$(grep "^| \`$1\`.* | [0-9,]* | [0-9,]* |$" README.md) || {
    echo "README.md gives no safe depths for $1" >&2
    exit 1
  }

  native=$(echo "$row" | awk -F'|' '{ gsub(/[, ]/, "", $3); print $3 }')
  web=$(echo "$row" | awk -F'|' '{ gsub(/[, ]/, "", $4); print $4 }')
}

fits() {
  echo "$*"
  "$@"
}

stet build tests/depth.stet -o tmp/depth
fits tmp/depth fuse 17
for call in run parse_trees format_trees parse_table format_table Translation.new fuse; do
  read_row $call
  fits tmp/depth $call "$native"
  fits stet run tests/depth.stet "$@" -- $call "$native"
  fits stet run tests/depth.stet "$@" --wasm -- $call "$web"
  fits stet run tests/depth.stet "$@" --js -- $call "$web"
done
