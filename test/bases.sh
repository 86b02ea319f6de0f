#!/bin/sh
# Checks how long the codes of some bases are, and how long the large ones take to encode.
set -eu

hosts/c/build.sh tmp/bases bases bench demo
tmp/bases/bases

# Round-trips each of the benchmark's grids at a side, and checks the length of its town's code.
town_takes_at_most() {
  tmp/bases/bench "$1" > tmp/bases/bench.txt
  cat tmp/bases/bench.txt
  test "$(awk '$1 == "town" { print $2 }' tmp/bases/bench.txt)" -le "$2"
}

# These keep the towns and the barracks close to the lengths that README.md gives.
town_takes_at_most 64 368
town_takes_at_most 256 2737

tmp/bases/demo copy < hosts/c/barracks.txt > tmp/bases/code.txt
test "$(tr -d '\n' < tmp/bases/code.txt | wc -c)" -le 108
