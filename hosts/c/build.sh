#!/bin/sh
# Builds the library, and the named programs from hosts/c, in a folder. Run it from the project's
# top. The scripts in test/ run side by side, so each has a folder of its own.
#
# usage: hosts/c/build.sh FOLDER [PROGRAM...]
set -eu

folder=$1
shift
stet build --lib c blueprint.stet -o "$folder"
for program in "$@"; do
  cc -O2 -Wall -Wextra -Werror -iquote "$folder" "hosts/c/$program.c" "$folder/libblueprint.a" \
    -pthread -o "$folder/$program"
done
