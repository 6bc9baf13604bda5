# Notes

## Open questions about the spec
- **What does an index value measure?** The spec says that a table turns a position into a moment.
  Here a value is the moment of one kilogram, in kg·mm, which is the position's arm in mm. Airline
  index units and %MAC have to be converted first.
- **Does the promise cover the index tables' error too?** The spec promises it for a load *point*,
  but a point that's worked out from packed index values can be inside when the true one is
  outside. We took the safer reading: see rule 2. A loose tolerance so costs usable envelope.
- **Is a load on a limit inside?** We say yes, for the original and for the packed envelope.
- **How large may the file be?** "A few kilobytes" isn't a number, so only the format's own limit
  is enforced. `pack` prints the size.

## Rules that must always hold
1. The packed envelope never admits a point that the original rejects: not at a vertex, and not
   along an edge.
2. A planned load that the packed file accepts is also within the original envelope when it's
   worked out from the original index tables.
3. A packed index value never differs from its source by more than the tolerance that the file
   records.
4. A file whose length, version or count fields disagree is refused before any value is read.
5. Unpacking and repacking a file gives back the same bytes.
6. Checking a load never touches the heap, and never crashes or hangs, whatever the file holds.
