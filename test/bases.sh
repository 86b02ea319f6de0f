#!/bin/sh
# Builds the library for C, and checks the length and the time of large bases' codes.
set -eu

stet build --lib c blueprint.stet -o tmp/bases
cc -O2 -Wall -Wextra -Werror -iquote tmp/bases hosts/c/bases.c tmp/bases/libblueprint.a -pthread \
  -o tmp/bases/bases
tmp/bases/bases
