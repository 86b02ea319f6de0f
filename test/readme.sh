#!/bin/sh
# Checks that README.md's example prints what README.md says that it does.
set -eu

# Prints README.md's first block of code in a language.
first_block() {
  awk -v start="\`\`\`$1" 'is_inside && /^```/ { exit } is_inside; $0 == start { is_inside = 1 }' \
    README.md
}

hosts/c/build.sh tmp/readme
first_block c > tmp/readme/example.c
cc -O2 -Wall -Wextra -Werror -iquote tmp/readme tmp/readme/example.c tmp/readme/libblueprint.a \
  -pthread -o tmp/readme/example
tmp/readme/example > tmp/readme/printed.txt
first_block text | diff - tmp/readme/printed.txt
