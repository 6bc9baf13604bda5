# envtab

Packs an aircraft type's weight and balance envelopes and index tables into one small file of
16-bit floats. Every vertex is rounded inward, so the packed envelope never admits a load that the
original rejects. The made-up airliner in examples/ takes 260 bytes.

    stet release -o out/envtab

    out/envtab pack examples/envelopes.txt examples/tables.txt -o out/nb180.bin
    out/envtab check out/nb180.bin examples/flight.txt
    out/envtab compare out/nb180.bin examples/envelopes.txt examples/tables.txt
    out/envtab unpack out/nb180.bin

A vertex at a spike can move far, even if the spike is tiny. That's safe, but good loads are then
rejected. So `pack` warns, on standard error, of each vertex that moves by more than 1/100 of its
envelope's span in weight or in arm. It still writes the file, and exits with 0.

    warning: envelope takeoff: the vertex at 37230.000 kg, 18430.000 mm moved far, by +10.832 kg and +619.024 mm

`check` prints a verdict for each stage of a planned load. The center of gravity is a range, since
each index value may be off by its table's tolerance, and all of the range has to be inside.

    envelope   weight kg  CG mm from         to  packed
    zero-fuel  52950.000   18748.373  18750.329  accepted
    takeoff    64950.000   18742.991  18744.771  accepted

`compare` prints the packed file beside its sources, with every vertex's shift in kg and mm. Name
the sources after the plan, and `check` prints that too, and the original's verdicts beside its own.
`unpack` prints a source that packs to the same bytes.

The exit code is 0 if all is well, 1 if a load is rejected or a comparison fails, and 2 if a file
or the command line can't be used.

## Sources and plans
Weights are in kg and arms in mm, up to 100,000,000, in whole thousandths. Only a number's value
counts, so `1.5000` and `1.2345e3` are read, and `1.0005` is refused. A name is one word of
printable ASCII, and `#` begins a comment. Every file begins with its aircraft type, and finishes
with `end`, so that one that was cut short is refused. Only comments and blank lines may follow it.

    aircraft Trainer

    envelope normal          # any polygon that doesn't cross itself, listed either way around
      vertex 680 889         # weight, center of gravity
      vertex 885 889
      vertex 1157 1041
      vertex 1157 1201
      vertex 680 1201

    table seats tolerance 0.5
      position front 940     # the moment of one kilogram there, which is its arm
      position rear 1854

    end

A plan's `check` covers all the loads above it:

    aircraft Trainer
    load 770 at 1000
    load 160 in seats front
    check normal
    end

Floats are stored as offsets from an origin, which is the middle of the values. To choose another,
end an envelope's heading with `origin KG MM`, or a table's with `origin MM`. The floats are then
spaced at about 1/1,000 of the distance from the origin, or closer.

The top of src/image.stet describes the packed file, which holds up to 65,534 bytes. The onboard
unit's part is `image.open` and `onboard.check`, which read it in place and use only integers.

## How sure it is
**Checked on every run.** `pack` reads its own bytes back, and writes nothing unless each envelope
passes an exact test of having only moved inward, and each index value is within the recorded
tolerance. `compare` makes the same check. `unpack` prints nothing unless its text packs to the
same bytes.

**Proved,** for all inputs.
- A packed envelope that passes that test admits no point that the original rejects.
- If a file passes `pack`'s check, it never accepts a load that the original envelope rejects when
  the load is worked out from the original index values. The load's true center of gravity is in
  the range that's worked out, and rounding that range for the report only widens it.
- In such a file, each of the source's index values is within the recorded tolerance, which is no
  looser than the source's.
- Every envelope that's read from a source, and every packed one that passes the test, runs
  counterclockwise and never crosses or touches itself.
- Nothing is ever saved but bytes that passed `pack`'s check, and only after the system has said
  that the output isn't any of the sources.
- A plan's last stage has all of its loads on board. When `check` gives verdicts, its result is
  success just if the packed file accepts every stage, and passes `pack`'s check against any sources
  that were named.
- Given an envelope and its packed vertices, the ones that are picked for a warning are just those
  that moved far. That `pack` then prints a line for each, in order, is only tested.
- A file whose length, version or counts disagree is refused before its checksum, names or values
  are looked at.
- The onboard unit's part, opening a file and checking a load, never allocates, frees, crashes or
  hangs, whatever the bytes are.

**Where the proofs stop.** They begin at the numbers that were read from the text, and end at the
verdicts, before those are printed. They take a polygon's inside to be its edges and the points that
they wind around. A program that refused every source, file or load would satisfy them too.

**Only tested.**
- That the proofs' terms mean what they should: what a float's bits stand for, where each value is
  in the file, and which points a polygon holds. test/second_reader.py judges random files by
  another method, for star-shaped and stepped envelopes. It also judges the rows that `compare`
  prints, `pack`'s warnings, and both of `check`'s verdicts on loads that are on a limit or just
  beside one.
- That sources and plans are read correctly, that each command works on the files that it was
  given, and that the reports, messages and exit codes come out right.
- That a source or a plan that was cut short is refused. The examples are cut at every byte.
- That a number is read exactly or refused, however it's spelled.
- That an ordinary envelope, with no spike, slit or neck, does pack, each vertex and index value
  moves little, and a load that's clear of the limits is accepted.
- That `unpack` accepts whatever `pack` writes, and that a flipped bit is caught.
- That a crash or a failing disk leaves the old packed file or the new one.
