#!/bin/sh
# Packs a curved envelope with as many vertices as a file holds, which is several to a float.
set -eu

awk 'BEGIN {
  print "aircraft X\nenvelope e"
  for (i = 0; i < 16375; i++) {
    angle = 6.283185307 * i / 16375
    printf "vertex %.3f %.3f\n", 55000 + 20000 * sin(angle), 18700 + 500 * cos(angle)
  }
  print "end"
}' > oval.txt

"$PROGRAM" pack oval.txt -o oval.env
"$PROGRAM" unpack oval.env > unpacked
"$PROGRAM" compare oval.env oval.txt > shifts

# No vertex moves by more than 1/400 of the oval's height or width.
awk 'NR > 2 && ($3 < -100 || $3 > 100 || $6 < -2.5 || $6 > 2.5) { print; exit 1 }' shifts
