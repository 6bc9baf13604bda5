# envtab

Packs an aircraft type's weight and balance envelopes and index tables into one small file of
16-bit floats. Every vertex is rounded inward, so the packed envelope never admits a load that the
original rejects. The made-up airliner in examples/ takes 260 bytes.

    stet release -o out/envtab

    out/envtab pack examples/envelopes.txt examples/tables.txt -o out/nb180.bin
    out/envtab check out/nb180.bin examples/flight.txt
    out/envtab compare out/nb180.bin examples/envelopes.txt examples/tables.txt
    out/envtab unpack out/nb180.bin

`check` prints a verdict for each stage of a planned load. The center of gravity is a range, since
each index value may be off by its table's tolerance, and all of the range has to be inside.

    envelope   weight kg  CG mm from         to  packed
    zero-fuel  52950.000   18748.373  18750.329  accepted
    takeoff    64950.000   18742.991  18744.771  accepted

`compare` prints the packed file beside its sources, with every vertex's shift in kg and mm. Name
the sources after the plan, and `check` prints that too, and the original's verdicts beside its own.
`unpack` prints a source that packs to the same bytes.

The exit code is 0 if all is well, 1 if a load is rejected or a comparison fails, and 2 if a file
or the command line can't be used.

## Sources and plans
Weights are in kg and arms in mm, up to 100,000,000, with at most three decimal places. A name is
one word of printable ASCII, and `#` begins a comment. Every file begins with its aircraft type.

    aircraft Trainer

    envelope normal          # any polygon that doesn't cross itself, listed either way around
      vertex 680 889         # weight, center of gravity
      vertex 885 889
      vertex 1157 1041
      vertex 1157 1201
      vertex 680 1201

    table seats tolerance 0.5
      position front 940     # the moment of one kilogram there, which is its arm
      position rear 1854

A plan's `check` covers all the loads above it:

    aircraft Trainer
    load 770 at 1000
    load 160 in seats front
    check normal

Floats are stored as offsets from an origin, which is the middle of the values. To choose another,
end an envelope's heading with `origin KG MM`, or a table's with `origin MM`. The floats are then
spaced at about 1/1,000 of the distance from the origin, or closer.

The top of src/image.stet describes the packed file, which holds up to 65,534 bytes. The onboard
unit's part is `image.open` and `onboard.check`, which read it in place and use only integers.

## How sure it is
**Checked on every run.** `pack` reads its own bytes back, and writes nothing unless each envelope
passes an exact test of having only moved inward, and each index value is within the recorded
tolerance. `compare` makes the same check. `unpack` prints nothing unless its text packs to the
same bytes.

**Proved.**
- A packed envelope that passes that test admits no point that the original rejects.
- If a file passes `pack`'s check, it never accepts a load that the original envelope rejects when
  the load is worked out from the original index values.
- A file whose length, version or counts disagree is refused before its checksum, names or values
  are looked at.
- Opening a file and checking a load never allocate, free, crash or hang, whatever the bytes are.

**Only tested.**
- That the proofs' terms mean what they should: what a float's bits stand for, and which points a
  polygon holds. A second reader, in Python, judges random files by another method.
- That sources and plans are read correctly, and the reports and exit codes are right.
- That ordinary envelopes do pack, each vertex moves little, and a load that's clear of the limits
  is accepted.
- That `unpack` accepts whatever `pack` writes, and that a flipped bit is caught.
