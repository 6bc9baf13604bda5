#!/bin/sh
# Checks long plans, with a stage after every line. Each takes about a second or less, and would
# take minutes if a stage's work grew with the lines above it.
set -eu

awk 'BEGIN {
  print "aircraft X\nenvelope e\nvertex 250000 30000\nvertex 250000 40000"
  print "vertex 575000 40000\nvertex 575000 30000\ntable seats tolerance 20"
  for (s = 0; s < 850; s++) print "position", s, 8000 + 65 * s
  print "tank t tolerance 1\nlevel 1000 35000\nend"
}' > source
"$PROGRAM" pack source -o packed

# Prints the rows for some flights, in which each seat is filled in turn and then emptied.
flights() {
  awk -v flights="$1" 'BEGIN {
    print "aircraft X\nload 280000 at 36000"
    for (f = 0; f < flights; f++) {
      for (s = 0; s < 850; s++) print "load 84 in seats", s "\ncheck e"
      for (s = 0; s < 850; s++) print "unload 84 in seats", s "\ncheck e"
    }
    print "end"
  }' > plan
  timeout 10 "$PROGRAM" check packed plan ${2:-} > out
  grep '^e ' out
}

# The aircraft is empty after each flight, so every flight has the first one's rows.
for sources in '' source; do
  flights 1 $sources > first
  test "$(wc -l < first)" -eq 1700
  flights 8 $sources > all
  cat first first first first first first first first | cmp all -
done

# Repeats some lines 100,000 times, and looks for a pattern in the last row. In the lines, SEAT is
# each seat in turn, and ARM is never the same twice.
expect_quick() {
  awk -v lines="$1" 'BEGIN {
    print "aircraft X\nload 280000 at 36000"
    split(lines, each, ",")
    for (i = 0; i < 100000; i++) {
      for (n = 1; n in each; n++) {
        count = split(each[n], words, " ")
        for (w = 1; w <= count; w++) {
          word = words[w] == "SEAT" ? i % 850 : words[w] == "ARM" ? 35000000 + i "e-3" : words[w]
          printf "%s%s", word, w < count ? " " : "\n"
        }
      }
    }
    print "end"
  }' > plan
  for sources in '' source; do
    timeout 20 "$PROGRAM" check packed plan $sources > out 2> warnings
    test "$(grep -c '^e ' out)" -eq 100000
    tail -n 1 out | grep -E -- "$2"
  done
}

# Every kind of line, before every kind of stage.
for stage in 'check e' 'fuel 9 in t,burn 9 from t within e'; do
  expect_quick "$stage" ' 280000.000 .* accepted'
  expect_quick "load 1 at ARM,$stage" ' 380000.000 .* accepted'
  expect_quick "unload 0.1 at ARM,$stage" ' 270000.000 .* accepted'
  expect_quick "load 1 in seats SEAT,$stage" ' 380000.000 .* accepted'
  expect_quick "unload 0.1 in seats SEAT,$stage" ' 270000.000 .* accepted'
  test "$(wc -l < warnings)" -eq 100000
done
