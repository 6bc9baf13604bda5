# Notes

## Open questions about the spec
None.

## Rules that must always hold
1. The packed envelope never admits a point that the original rejects: not at a vertex, and not
   along an edge.
2. A planned load that the packed file accepts is also within the original envelope when it's
   worked out from the original index tables and tanks, and so is every gram of a burn that it
   accepts. So the promise covers their error too, and a loose tolerance costs usable envelope.
3. A packed index value, or a level's arm, never differs from its source by more than the tolerance
   that the file records. A level's weight is packed exactly.
4. A file whose length, version or count fields disagree is refused before any value is read.
5. Unpacking and repacking a file gives back the same bytes.
6. Checking a load or a burn never touches the heap, and never crashes or hangs, whatever the file
   holds.
7. A source or plan that has lost anything from its end, beyond trailing space and comments, is
   never used.
8. A source that packed before `end` was required packs to the same bytes once it has one, and
   packed files from then give the same verdicts.
9. A number is read exactly, or refused. It's never rounded.
10. A burn is accepted just if `check` would accept every gram along the way, both ends included.
11. For the packed file, rounding never narrows a tank's range of moments, and widens it by at most
    0.00001 kg·mm each way. The original's moments are exact.
12. A source without tanks packs to the bytes that it did before there were tanks, and a plan
    without fuel gets the same answers.
13. Loading something and then unloading it from the same place gives the later stages the same rows
    as if it had never been loaded.
14. Sources pack to the bytes that they did before there was `unload`, and a plan without one gets
    the same answers.
15. `pack` never replaces a file that has something in it, unless it begins as a packed one does.
16. An `unload` gets a warning just if it takes weight from a position and leaves it short.
17. A change to how envelopes are rounded, or how stages are weighed, leaves a source that packed
    with the same bytes, and every plan with the same rows and exit code.

## Other rules
- A packed file is for one aircraft type, and has at least one envelope. Sources and plans that
  name another type are refused, and so is a name that appears twice for one kind of thing. A tank
  may share a table's name.
- Only the format limits a packed file's size. `pack` prints the size, on standard error.
- An index value is an arm in mm, which is the moment of one kilogram. Airline index units and %MAC
  have to be converted first.
- A load on a limit is inside, for the original and for the packed envelope.
- A vertex's weight is above zero, and a load's or an unload's isn't negative. The weight on board
  at each stage has the same limit as any other number. For a burn, that's at its start. Between
  stages it may be more.
- A number is judged by its value. It's read if it's in range and is a whole number of thousandths,
  with any padding or exponent, as in `1.5000` or `1.2345e3`.
- Lines end with LF or CR LF. Any other line break inside a line, such as a lone CR, is refused,
  even in a comment.
- The first line that has just the word `end` is the file's end, and `end` may still be a name. A
  file that stops inside a UTF-8 character is refused as cut short, even in a comment after `end`.
- A line with a word too many is refused. Names have to match exactly, including their case.
- A vertex may repeat the one before it, or the first. Close vertices may pack to one point,
  so a step in a limit that's smaller than a float doesn't stop the envelope from packing.
- An envelope that's listed clockwise (arm across, weight up) is stored and shown counterclockwise,
  from the same first vertex.
- A sharp corner moves as far as it takes to find a float inside it. If a spike, a slit or a neck is
  too fine for that, the envelope is refused, and no vertex is ever dropped.
- With a stated origin, the vertices of a tip that's narrower than the gap between two floats may
  all pack to one point, and move far to reach it.
- A vertex moves far if its shift in weight or in arm is more than 1/100 of the source envelope's
  span, which is its greatest value less its least. Exactly 1/100 isn't far. `pack` still writes
  the file and exits with 0, but warns of each row of `compare` that moved far, in the same order,
  before its summary. A `pack` that fails gives no warnings.
- A load at exactly the original's maximum weight is usually rejected, since that limit moves
  inward.
- A range of CG that touches two different limits at once may be rejected.
- An index value, or a level's arm, rounds to the nearest float that's in range. The recorded
  tolerance is the source's, rounded down to a float. If that can't be met, `pack` names the least
  that can.
- A stated origin is rounded toward zero to a float.
- A plan needs a `check` or a `burn` after its last load, unload or fuel, so that none goes
  unchecked.
- A plan is refused at an `unload` that names an unknown table or position, even for 0 kg, or takes
  off more than is on board at that line, not counting fuel. Taking off too much is reported ahead
  of any unknown name or mistake with a tank, even one on an earlier line.
- A table's tolerance counts on the difference between what's been loaded and unloaded at each
  position. Two positions never cancel, even if they have the same arm.
- A plan's warnings come before its rows. Only what's been loaded at the position above that line
  counts, and a load at the same arm doesn't.
- An `unload` may leave the center of gravity far beyond any arm, or leave a moment with no weight
  but fuel. Such a stage gets its row like any other.
- A plan is refused if it names an unknown tank, even for 0 kg, gives a negative amount, overfills a
  tank, burns more than the tank holds, or burns down to no weight at all. A mistake with a tank is
  reported ahead of an unknown envelope or position, even one on an earlier line.
- In an ordinary envelope, even a burn of 50,000,000 kg along a limit takes under a second. With
  the sources named, an envelope of many thousands of vertices takes a few, as `compare` does.
- `compare` needs the same names, counts and levels' weights on both sides, and otherwise exits with
  2. It fails a file that isn't a vertex-by-vertex inward rounding, even if the file is inside the
  source anyway.
- A file with tanks is still version 1. A unit from before there were tanks refuses it.
- `pack` replaces its output all at once, and refuses to write over one of its sources. An output
  that mustn't be replaced, or can't be read to find out, is reported ahead of any mistake in a
  source. Standard output, standard error and devices are written whatever they hold.
- The onboard unit needn't detect tampering, and the checksum only catches accidents. `check` trusts
  a well-formed file as the unit does, unless it's given the sources. `unpack` also refuses one that
  `pack` couldn't have written.
