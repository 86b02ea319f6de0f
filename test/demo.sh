#!/bin/sh
# Copies, pastes, splits and gathers through the demo.
set -eu

hosts/c/build.sh dist demo

dist/demo copy < hosts/c/barracks.txt > dist/code.txt
dist/demo paste < dist/code.txt > dist/pasted.txt
grep -v '^needs ' dist/pasted.txt | diff hosts/c/barracks.txt -
grep -qx 'needs 12 of b' dist/pasted.txt

# A code that's already in someone's chat has to keep its meaning, however the encoder changes.
dist/demo paste < hosts/c/barracks.code | diff dist/pasted.txt -

status=0
cut -c 1-40 dist/code.txt | dist/demo paste 2> dist/refusal.txt || status=$?
test "$status" = 1
grep -qx 'that code was cut short or mistyped' dist/refusal.txt

# The demo fails, and prints nothing, where it can't give the right answer.
refuses() {
  status=0
  dist/demo "$@" > dist/refused.txt 2> dist/refusal.txt || status=$?
  test "$status" = 1 && test ! -s dist/refused.txt && test -s dist/refusal.txt
}

printf 'ab\rcd\r' | refuses copy
printf 'a\303\251\n' | refuses copy
refuses copy < hosts

status=0
dist/demo copy < hosts/c/barracks.txt >&- 2> dist/refusal.txt || status=$?
test "$status" = 1

sed 's/$/./' hosts/c/barracks.code | refuses paste
grep -qx "there's other text around that code" dist/refusal.txt

# A code goes through a chat in pieces, which come back in any order.
dist/demo split 108 < hosts/c/barracks.code | diff hosts/c/barracks.code -
dist/demo split 64 < hosts/c/barracks.code > dist/pieces.txt
sort -r dist/pieces.txt | sed 's/.*/[20:15] Ann: `&`./' > dist/chat.txt
barracks='a code of 108 characters: 41 by 7, 287 parts and 3 wires'
test "$(dist/demo gather < dist/chat.txt)" = "1: $barracks"
dist/demo pick 1 < dist/chat.txt | diff dist/pasted.txt -
test "$(echo hello BPM | dist/demo gather)" = 'no codes or pieces'

head -n 1 dist/pieces.txt | refuses paste
grep -qx "that's one piece of a longer code" dist/refusal.txt

sed -n '2s/.$//; 2,3p' dist/pieces.txt > dist/partial.txt
test "$(dist/demo gather < dist/partial.txt)" = '1: a set of 4 pieces that lacks 1 to 2, 4
damaged words: 1'
refuses pick 1 < dist/partial.txt
grep -qx "that's a set of 4 pieces that lacks 1 to 2, 4" dist/refusal.txt

# The list says what each code holds, or else why not, and its numbers are the ones to pick by.
test "$(sed 's/.*/[20:14] try `&`. BP1 oops/' hosts/c/barracks.code | dist/demo gather)" = \
  "1: $barracks
damaged words: 1"

{
  echo BP9bbqYcEGk BP1cbbabbabbcdDKFob BP11260p1260paaaadPKXcj BP1dcaaaahGOokg
  printf 'a.\nwire 0,0 0,0\n' | dist/demo copy
  head -n 1 dist/pieces.txt
  cat hosts/c/barracks.code
} > dist/evening.txt
test "$(dist/demo gather < dist/evening.txt)" = \
  "1: a code of 11 characters: that code is from another version of the game
2: a code of 19 characters: that code doesn't describe a building
3: a code of 23 characters: that building has too many cells
4: a code of 15 characters: 3 by 2, 0 parts and 0 wires
5: a code of 20 characters: 2 by 1, 1 part and 1 wire
6: a set of 4 pieces that lacks 2 to 4
7: $barracks"
dist/demo pick 7 < dist/evening.txt | diff dist/pasted.txt -

refuses split 63 < hosts/c/barracks.code
refuses split 64x < hosts/c/barracks.code
refuses pick 0 < dist/chat.txt
refuses pick 2 < dist/chat.txt
head -c 1048577 /dev/zero | refuses gather

# These parts' kinds are the numbers of ".>v<", but they're neither empty cells nor belts.
echo BP1ebe3C1dh4pebdecaaPvZegc | dist/demo paste | grep -qx '????'

# Whatever byte is in a drawing, it comes back exactly, or else it isn't printable and is refused.
for byte in $(seq 0 255); do
  printf "a\\$(printf %03o "$byte")b\n" > dist/drawing.txt
  if [ "$byte" = 10 ] || { [ "$byte" -ge 32 ] && [ "$byte" -le 126 ]; }; then
    dist/demo copy < dist/drawing.txt | dist/demo paste > dist/pasted.txt
    grep -v '^needs ' dist/pasted.txt | diff dist/drawing.txt -
  else
    refuses copy < dist/drawing.txt
  fi
done
