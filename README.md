# envtab

Packs an aircraft type's weight and balance envelopes, index tables and fuel tanks into one small
file of 16-bit floats. Every vertex is rounded inward, so the packed envelope never admits a load
that the original rejects. The made-up airliner in examples/ takes 260 bytes, or 328 with its tanks.

    stet release -o out/envtab

    out/envtab pack examples/envelopes.txt examples/tables.txt -o out/nb180.bin
    out/envtab check out/nb180.bin examples/flight.txt
    out/envtab compare out/nb180.bin examples/envelopes.txt examples/tables.txt
    out/envtab unpack out/nb180.bin

`pack` only replaces a file that's empty or begins with `PENV`, as every packed file does. So if the
output's name is forgotten, the source that takes its place is left as it was.

A vertex at a spike can move far, even if the spike is tiny. That's safe, but good loads are then
rejected. So `pack` warns, on standard error, of each vertex that moves by more than 1/100 of its
envelope's span in weight or in arm. It still writes the file, and exits with 0.

    warning: envelope takeoff: the vertex at 37230.000 kg, 18430.000 mm moved far, by +10.832 kg and +619.024 mm

`check` prints a verdict for each stage of a planned load. The center of gravity is a range, since
each index value may be off by its table's tolerance, and all of the range has to be inside.

    envelope   weight kg  CG mm from         to  packed
    zero-fuel  52950.000   18748.373  18750.329  accepted
    takeoff    64950.000   18742.991  18744.771  accepted

`compare` prints the packed file beside its sources, with every vertex's shift in kg and mm. Name
the sources after the plan, and `check` prints that too, and the original's verdicts beside its own.
`unpack` prints a source that packs to the same bytes.

The exit code is 0 if all is well, 1 if a load is rejected or a comparison fails, and 2 if a file
or the command line can't be used.

## Sources and plans
Weights are in kg and arms in mm, up to 100,000,000, in whole thousandths. Only a number's value
counts, so `1.5000` and `1.2345e3` are read, and `1.0005` is refused. A name is one word of
printable ASCII, and `#` begins a comment. Every file begins with its aircraft type, and finishes
with `end`, so that one that was cut short is refused. Only comments and blank lines may follow it.

    aircraft Trainer

    envelope normal          # any polygon that doesn't cross itself, listed either way around
      vertex 680 889         # weight, center of gravity
      vertex 885 889
      vertex 1157 1041
      vertex 1157 1201
      vertex 680 1201

    table seats tolerance 0.5
      position front 940     # the moment of one kilogram there, which is its arm
      position rear 1854

    end

A plan's `check` covers all the loads and unloads above it:

    aircraft Trainer
    load 770 at 1000
    load 160 in seats front
    check normal
    end

Floats are stored as offsets from an origin, which is the middle of the values. To choose another,
end an envelope's heading with `origin KG MM`, or a table's or a tank's with `origin MM`. The floats
are then spaced at about 1/1,000 of the distance from the origin, or closer.

So a far origin limits how fine an envelope can be. With an origin arm of 0, an airliner's floats
are 16 mm apart. An ordinary envelope still packs, though its vertices move further. But one that's
only a few floats across, or has a spike, a slit or a neck that is, may be refused as too fine. The
message then suggests leaving out its `origin`, which usually gives much closer floats.

The top of src/image.stet describes the packed file, which holds up to 65,534 bytes. The onboard
unit's part is `image.open`, `onboard.check` and `onboard.check_burn`, which read it in place and
use only integers.

## A whole flight
Fuel's arm moves as its tank empties, so a flight can be inside the limits at takeoff and at
landing, and outside in between. A source gives the arm of all of a tank's fuel at one or more
levels:

    tank wings tolerance 0.5
      level 4000 18900       # what the tank holds, and the arm of all of it
      level 8000 18300.5
      level 12480.5 18720    # the weights rise, and the last is the capacity

An empty tank has no moment, and from level to level the moment runs in a straight line. A level's
weight is packed exactly, and its arm is packed as a table's would be.

In a plan, tanks start empty. `fuel` adds to one, and `burn` takes fuel out. A burn is a stage, like
`check`, and is accepted just if `check` would accept every gram of it, including both ends. This is
examples/trip.txt:

    aircraft NB-180

    load 42600 at 18850  # the aircraft and its crew
    load 1260 in cabin 9
    load 1800 in hold fwd
    check zero-fuel

    fuel 12000 in wings
    fuel 2000 in center
    check takeoff

    burn 2000 from center within takeoff
    burn 9500 from wings within takeoff

    end

To check it:

    out/envtab pack examples/envelopes.txt examples/tables.txt examples/tanks.txt -o out/nb180.bin
    out/envtab check out/nb180.bin examples/trip.txt

    envelope        weight kg  CG mm from         to  packed
    zero-fuel       45660.000   18657.273  18657.944  accepted
    takeoff         59660.000   18619.915  18620.663  accepted
    takeoff (burn)  57660.000   18663.980  18664.720  accepted
    takeoff (burn)  48160.000   18669.845  18670.534  accepted

An accepted burn's row shows its end, and a rejected one's shows the first gram that's rejected.
Either way, the plan goes on with all of that fuel burned, and may add more loads and fuel. The
range allows for a tank's tolerance on just the fuel that's still in it. With the sources named, a
burn's original CG is at the row's weight, and its original verdict is on the whole burn.

## A flight with a stop
`unload` is the opposite of `load`, in the same two forms. It may take off part of a load, several
at once, or equipment that was counted in the empty weight. It can't take off more than is on board
at that line, not counting fuel, and it never changes what a tank holds. This is examples/stop.txt:

    aircraft NB-180

    load 42600 at 18850  # the aircraft and its crew
    load 1260 in cabin 9
    load 1800 in hold fwd
    fuel 12000 in wings
    burn 4500 from wings within takeoff

    # At the stop, the passengers leave with some of the cargo, and a raft is taken out.
    unload 1260 in cabin 9
    unload 1100 in hold fwd
    unload 45 at 8900
    load 840 in cabin 6
    check takeoff

    burn 5000 from wings within takeoff

    end

With the same packed file, `out/envtab check out/nb180.bin examples/stop.txt` prints:

    envelope        weight kg  CG mm from         to  packed
    takeoff (burn)  53160.000   18612.495  18613.213  accepted
    takeoff         51595.000   18656.062  18656.507  accepted
    takeoff (burn)  46595.000   18720.014  18720.399  accepted

The range allows for a table's tolerance on just the difference between what's been loaded and
unloaded at each position, so a load that has left no longer widens it.

If more has left a position than was loaded there, that's either equipment or a mistyped line. So
`check` warns, on standard error, at each `unload` of more than 0 kg that leaves its position short,
with the whole shortfall at that line. The rows and the exit code don't change. An `unload` at an
arm never warns, and nor does a plan that's refused.

    warning: line 5: 500.000 kg more has left cabin 1 than was loaded there

The onboard unit's part takes an unload as an item with a negative weight. Give it each position's
total as one item, or the range will be wider than it need be, though still safe. If unloads leave a
moment that's too large for a verdict's `band`, the load is rejected, and `excess` has the moment.

## How sure it is
**Checked on every run.** `pack` reads its own bytes back, and writes nothing unless each envelope
passes an exact test of having only moved inward, each level has its exact weight, and each index
value and level's arm is within the recorded tolerance. `compare` makes the same check. `unpack`
prints nothing unless its text packs to the same bytes.

**Proved,** for all inputs.

Of a file that passes `pack`'s check:
- Its envelopes admit no point that the originals reject.
- It never accepts a load that the original rejects, when the load is worked out exactly from the
  source's index values and tanks. That includes loads with unloads, and every gram of a burn.
- A load's true center of gravity is in the range that's worked out. Rounding that range for the
  report only widens it.
- Each index value and each level's arm is within the recorded tolerance, which is no looser than
  the source's. Each level has its exact weight.

Of checking a plan:
- No `unload` takes off more than is on board, not counting fuel.
- The unloads that are picked for a warning are just those that take weight from a position and
  leave it short, in order, each with its whole shortfall. That each is printed with its line's
  number, unless the plan is refused, is only tested.
- The last stage comes after all of the plan's loads, unloads and fuel.
- Loading something and then unloading it from the same place changes no later weight, range or
  verdict from the packed file. That the plan still gets its verdicts, and that the original's
  columns don't change either, is only tested.
- The running totals that a stage is weighed from give the verdict that the onboard unit gives for
  each position's total, if both give one.
- The packed file judges a burn as `check` would judge each gram of it. The verdict is on the first
  gram that's rejected, or on the last gram if none is.
- Rounding never narrows a packed tank's range of moments, and widens it by at most 0.000001 kg·mm
  each way.
- When `check` gives verdicts, it succeeds just if the packed file accepts every stage, and passes
  `pack`'s check against any sources that were named.

Of packing:
- Every envelope that's been read from a source, or packed, runs counterclockwise and never crosses
  or touches itself.
- `pack` saves only bytes that passed its check, and only after the system has said that the output
  isn't any of the sources that it was given.
- It saves over a file only after finding that it's empty or begins with `PENV`. Another program
  could still write the file in the instant after that. Telling standard output and standard error
  from a file, by their names, is only tested.
- The vertices that are picked for a warning are just those that moved far. That `pack` looks at
  every envelope, and prints a line for each such vertex, in order, is only tested.

Of the onboard unit's part:
- A file whose length, version or counts disagree is refused before its checksum, names or values
  are looked at.
- Opening a file and checking a load or a burn never allocates, frees or crashes, and always
  finishes, whatever the bytes are. How soon a burn finishes is only tested. Totaling each
  position's loads and unloads is left to the caller, and `envtab check` uses the heap for that.

**Where the proofs stop.** They begin at the numbers that were read from the text, and end at the
verdicts, before those are printed. One step in between is only tested: that each stage is judged on
the right things. Those are the envelope and any burn that it names, the loads and unloads above it,
and what each tank holds by then.

The proofs take a polygon's inside to be its edges and the points that they wind around. A program
that refused every source, file or load would satisfy them too.

**Only tested.**
- That the proofs' terms mean what they should: what a float's bits stand for, where each value is
  in the file, and which points a polygon holds. test/second_reader.py judges random files by
  another method, for star-shaped and stepped envelopes. It also judges the rows that `compare`
  prints, `pack`'s warnings, and both of `check`'s verdicts on loads that are on a limit or just
  beside one, with and without unloads, and on short burns there.
- The original's verdict on a whole burn, which is only shown. It's compared with trying every gram.
- That a burn of 50,000,000 kg is quick, along a limit or through the largest files. test/burns.sh
  allows each 10 seconds, and each takes under half of one.
- That an ordinary envelope of 16,000 vertices packs in seconds, even if its origin is at a tip or a
  limit. One with dozens of spikes that are finer than its floats can take much longer to refuse.
- That a plan's time only grows with its length. test/flights.sh allows 20 seconds for 100,000
  stages, which take about one.
- That sources and plans are read correctly, that each command works on the files that it was
  given, and that the reports, messages and exit codes come out right.
- That a source or a plan that was cut short is refused. The examples are cut at every byte.
- That a number is read exactly or refused, however it's spelled.
- That an ordinary envelope, with no spike, slit or neck, does pack, even with an origin arm of 0,
  that each vertex and index value moves little, and that a load that's clear of the limits is
  accepted.
- That `unpack` accepts whatever `pack` writes, and that a flipped bit is caught.
- That a crash or a failing disk leaves the old packed file or the new one.
