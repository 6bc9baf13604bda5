# Notes

## Open questions about the spec
None.

## Rules that must always hold
1. The packed file never accepts what the original rejects. Its envelopes admit no extra point, at
   a vertex or along an edge. A load that it accepts is also inside when it's worked out from the
   original index tables and tanks, so a loose tolerance costs usable envelope.
2. A burn is accepted just if `check` would accept every gram along the way, both ends included.
3. A packed index value, or a level's arm, never differs from its source by more than the tolerance
   that the file records. A level's weight is packed exactly.
4. For the packed file, rounding never narrows a tank's range of moments, and widens it by at most
   0.00001 kg·mm each way. The original's moments are exact.
5. A table's tolerance counts on just the difference between what's been loaded and unloaded at each
   position, and two positions never cancel, even if they have the same arm. Loading something and
   then unloading it from the same place gives the later stages the same rows as if it had never
   been loaded.
6. An `unload` gets a warning just if it takes weight from a position and leaves it short. Only
   what's been loaded at that position above that line counts, and a load at the same arm doesn't.
7. A file whose length, version or count fields disagree is refused before any value is read.
8. Unpacking and repacking a file gives back the same bytes.
9. Checking a load or a burn never touches the heap, and never crashes or hangs, whatever the file
   holds.
10. A source or plan that has lost anything from its end, beyond trailing space and comments, is
    never used.
11. A number is read exactly, or refused. It's never rounded.
12. `pack` replaces its output all at once. It never replaces one of its sources, or any other file
    that has something in it and doesn't begin as a packed one does.

## Other rules
### Sources and plans
- Lines end with LF or CR LF. Any other line break inside a line, such as a lone CR, is refused,
  even in a comment.
- The first line that has just the word `end` is the file's end, and `end` may still be a name. A
  file that stops inside a UTF-8 character is refused as cut short, even in a comment after `end`.
- A line with a word too many is refused. Names have to match exactly, including their case.
- Sources and plans that name another aircraft type are refused, and so is a name that appears twice
  for one kind of thing. A tank may share a table's name.
- Airline index units and %MAC have to be converted to arms first.
- A vertex's or a level's weight is above zero, and no weight in a plan is negative.

### Packing
- A packed file has at least one envelope, and only the format limits its size. `pack` prints the
  size, on standard error.
- An envelope that's listed clockwise (arm across, weight up) is stored and shown counterclockwise,
  from the same first vertex.
- A vertex may repeat the one before it, or the first. No vertex is ever dropped, but close ones may
  pack to one point, so a step in a limit that's smaller than a float doesn't stop the envelope from
  packing. With a stated origin, so may all the vertices of a tip that's narrower than the gap
  between two floats, and they may move far to reach it.
- A sharp corner moves as far as it takes to find a float inside it. If a spike, a slit or a neck is
  too fine for that, the envelope is refused.
- The span that a far move is measured against is the source envelope's greatest value less its
  least. The warnings come in the order of `compare`'s rows, before `pack`'s summary, and a `pack`
  that fails gives none.
- An index value, or a level's arm, rounds to the nearest float that's in range. The recorded
  tolerance is the source's, rounded down to a float. If that can't be met, `pack` names the least
  that can.
- A stated origin is rounded toward zero to a float.
- An output that mustn't be replaced, or can't be read to find out, is reported ahead of any mistake
  in a source. Standard output, standard error and devices are written whatever they hold.

### Checking a plan
- A load on a limit is inside, for the original and for the packed envelope. A range of CG that
  touches two different limits at once may be rejected.
- The weight on board at each stage is above zero, and has the same limit as any other number. For a
  burn, that holds at both ends. Between stages it may be more.
- A plan is refused if it names an unknown table, position or tank, even for 0 kg, overfills a tank,
  or burns more than a tank holds.
- Taking off too much is reported ahead of a mistake with a tank, and both are reported ahead of an
  unknown envelope or position, even one on an earlier line.
- An `unload` may leave the center of gravity far beyond any arm, or leave a moment with no weight
  but fuel. Such a stage gets its row like any other.
- A plan's warnings come before its rows.
- In an ordinary envelope, even a burn of 50,000,000 kg along a limit takes under a second. With
  the sources named, an envelope of many thousands of vertices takes a few, as `compare` does.

### Packed files
- `compare` needs the same names, counts and levels' weights on both sides, and otherwise exits with
  2. It fails a file that isn't a vertex-by-vertex inward rounding, even if the file is inside the
  source anyway.
- A file with tanks is still version 1. A unit from before there were tanks refuses it.
- The onboard unit needn't detect tampering, and the checksum only catches accidents. `check` trusts
  a well-formed file as the unit does, unless it's given the sources. `unpack` also refuses one that
  `pack` couldn't have written.
