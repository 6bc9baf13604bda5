#!/bin/sh
# Packs the largest envelopes from origins that crowd thousands of floats into part of them.
set -eu

# Prints a source from an origin, a number of edges, and a path whose sides are each cut into that
# many. The side from its last corner back to its first is left whole.
cut_up() {
  awk -v origin="$1" -v edges="$2" -v path="$3" 'BEGIN {
    print "aircraft X\nenvelope e origin", origin
    count = split(path, c, /[ ,]+/)
    for (at = 1; at < count - 1; at += 2) {
      for (i = 0; i < edges; i++) {
        weight = c[at] + (c[at + 2] - c[at]) * i / edges
        printf "vertex %.3f %.3f\n", weight, c[at + 1] + (c[at + 3] - c[at + 1]) * i / edges
      }
    }
    print "vertex", c[count - 1], c[count] "\nend"
  }'
}

# Expects a file within some seconds.
expect_quick() {
  cut_up "$2" "$3" "$4" > source
  timeout "$1" "$PROGRAM" pack source -o packed 2> err || { cat err; exit 1; }
}

triangle='37230 19500, 78000 19000, 37230 18430'
expect_quick 10 '78000 0' 4000 "$triangle"
expect_quick 10 '78000 0' 8000 "$triangle"

# The origin is at a tip, at a level limit or in the middle, and the arms' floats are far apart. The
# slowest of these takes a few seconds.
sliver='37230 19040, 78000 19000, 37230 18960'
airliner='37230 19180, 57900 19520, 78000 19310, 78000 18950, 53000 18430, 37230 18430'
for origin in '37230 0' '57000 0' '78000 0'; do
  expect_quick 20 "$origin" 8000 "$sliver"
  expect_quick 20 "$origin" 3200 "$airliner"
done

expect_quick 20 '78000 0' 8000 '78000 19520, 78000 19000, 37230 18430'
