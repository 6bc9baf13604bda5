#!/bin/sh
# Burns 50,000,000 kg along a limit, and through the largest files. Trying every gram would take
# hours, and each of these takes under a second, so the time limit has room for a slow machine.
set -eu

# Checks a burn of all the fuel in tank t, on top of some loads, and looks for a pattern in its row.
expect_burn() {
  printf 'aircraft X\n%b\nfuel 50000000 in t\nburn 50000000 from t within e\nend\n' "$1" > plan
  timeout 10 "$PROGRAM" check packed plan ${3:-} > out || test $? -eq 1
  tail -n 1 out | grep -E -- "$2"
}

# Packs a file from an envelope's vertices and a tank's levels, which are separated by commas.
pack() {
  {
    printf 'aircraft X\nenvelope e origin 0 0\n'
    echo "$1" | tr , '\n' | sed 's/^/vertex /'
    echo 'tank t tolerance 0 origin 0'
    echo "$2" | tr , '\n' | sed 's/^/level /'
    echo end
  } > source
  "$PROGRAM" pack source -o packed
}

expect_round_trip() {
  "$PROGRAM" unpack packed > unpacked
  "$PROGRAM" pack unpacked -o again
  cmp packed again
}

# Every gram is exactly on an upright limit, or the least that there can be beyond it.
pack '1024 1,1024 2,67108864 2,67108864 1' '50000000 2'
expect_burn 'load 2000 at 2' ' 2000.000 .* accepted .* accepted' source
expect_burn 'load 1999.999 at 2\nload 0.001 at 2.001' '50002000.000 .* REJECTED .* REJECTED' source

# The aft limit slopes by a micrometer in 2^36 grams, and the burn just touches it at 2^35 + 2^25.
# A gram-micrometer more takes it outside for less than 2^18 grams on each side of that.
pack '67108.864 1,67108.864 2,68786585.6 2.001,68786585.6 1' '50000000 2.001'
dry='load 100000 at 2.001\nload 0.001 at'
expect_burn "$dry -17213437.999" ' 100000.001 .* accepted .* accepted' source
expect_burn "$dry -17213437.998" ' 34393554.943 .* REJECTED .* REJECTED' source

# As many levels as a file holds, which zigzag on and off the aft limit.
levels=$(awk 'BEGIN {
  for (i = 1; i < 8183; i++) printf "%d %s,", 6110 * i, i % 2 ? 2 : 1.999
  print "50000000 2"
}')
pack '1024 1,1024 2,67108864 2,67108864 1' "$levels"
expect_round_trip
test "$(wc -c < packed)" -gt 65520
expect_burn 'load 2000 at 2' ' 2000.000 .* accepted .* accepted' source

# As many vertices as a file holds, along a curved aft limit that's close to the burn.
vertices=$(awk 'BEGIN {
  for (i = 0; i <= 16366; i++) printf "%d %.3f,", 1000 + 3100 * i, 2 + sin(i / 5210) / 30
  print "50735600 1,1000 1"
}')
pack "$vertices" '50000000 2'
test "$(wc -c < packed)" -gt 65520
expect_burn 'load 2000 at 2' ' 2000.000 .* accepted'
expect_burn 'load 2000 at 2.001' ' REJECTED'

# As many tanks as a file holds, each with a denominator of its own.
awk 'BEGIN {
  print "aircraft X\nenvelope e origin 0 0\nvertex 1 1\nvertex 1 3\nvertex 9e7 3\nvertex 9e7 1"
  print "tank t tolerance 0\nlevel 50000000 2"
  for (i = 0; i < 2045; i++)
    printf "tank %d tolerance 0\nlevel 1 2\nlevel %d.001 2.5\n", 1000 + i, 9e7 + i
  print "end"
}' > source
"$PROGRAM" pack source -o packed
test "$(wc -c < packed)" -gt 65500
expect_round_trip
fuel=$(awk 'BEGIN { for (i = 0; i < 2045; i++) print "fuel 10 in", 1000 + i }')
expect_burn "$fuel" ' 20450.000 .* accepted .* accepted' source
