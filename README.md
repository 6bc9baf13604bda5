# envtab

envtab is a command for loading engineers. It packs an aircraft type's weight and balance envelopes,
index tables and fuel tanks into one file of 16-bit floats, which is small enough for an onboard
loading unit. It then checks a planned flight against that file, as the unit would.

Packing has to round, so every vertex of an envelope is rounded inward. The packed file never
accepts a load that the original rejects, but it may reject one that's very close to a limit. In
particular, **a load at exactly the maximum weight is usually rejected.** The example's takeoff
limit of 78,000 kg is packed as 77,987.84 kg.

## From packing to checking a flight
The folder examples/ has the sources of a made-up airliner. From the top of this project, build the
program, and pack the airliner's envelopes, tables and tanks:

    stet release -o out/envtab
    out/envtab pack examples/envelopes.txt examples/tables.txt examples/tanks.txt -o out/nb180.bin

It says what it wrote:

    NB-180: 2 envelopes, 3 tables and 2 tanks in 328 bytes

A plan lists what goes on board, in kg, and when to check it. This one is examples/trip.txt:

    aircraft NB-180

    load 42600 at 18850  # the aircraft and its crew
    load 1260 in cabin 9
    load 1800 in hold fwd
    check zero-fuel

    fuel 12000 in wings
    fuel 2000 in center
    check takeoff

    burn 2000 from center within takeoff
    burn 9500 from wings within takeoff

    end

Check the plan against the packed file:

    out/envtab check out/nb180.bin examples/trip.txt

Each `check` and each `burn` is a stage, and gets a row with its verdict:

    envelope        weight kg  CG mm from         to  packed
    zero-fuel       45660.000   18657.273  18657.944  accepted
    takeoff         59660.000   18619.915  18620.663  accepted
    takeoff (burn)  57660.000   18663.980  18664.720  accepted
    takeoff (burn)  48160.000   18669.845  18670.534  accepted

The center of gravity (CG) is a range, since each packed arm may be off by its table's or its tank's
tolerance. A stage is accepted only if all of that range is inside the envelope.

## The commands
| Command | What it does |
|-|-|
| `pack SOURCE... -o PACKED` | It packs one aircraft type's sources into a file. |
| `check PACKED PLAN` | It prints a verdict for each stage of a plan. |
| `compare PACKED SOURCE...` | It prints the file beside its sources, with every shift in kg and mm. |
| `check PACKED PLAN SOURCE...` | It does both, and prints the original's verdicts beside its own. |
| `unpack PACKED` | It prints a source that packs to the same bytes. |

The exit code is 0 if all is well, 1 if a load is rejected or a comparison fails, and 2 if a file
or the command line can't be used.

`pack` only replaces a file that's empty or begins with `PENV`, as every packed file does. So if the
output's name is forgotten, the source that takes its place is left as it was.

## Writing a source
Sources and plans are text. Every file begins with its aircraft type, and finishes with `end`, so
that one that was cut short is refused. Only comments and blank lines may follow the `end`. A name
is one word of printable ASCII, and `#` begins a comment.

Weights are in kg and arms in mm, up to 100,000,000, in whole thousandths. Only a number's value
counts, so `1.5000` and `1.2345e3` are read, and `1.0005` is refused.

A source may have envelopes, tables and tanks:

    aircraft Trainer

    envelope normal          # any polygon that doesn't cross itself, listed either way around
      vertex 680 889         # weight, center of gravity
      vertex 885 889
      vertex 1157 1041
      vertex 1157 1201
      vertex 680 1201

    table seats tolerance 0.5
      position front 940     # the moment of one kilogram there, which is its arm
      position rear 1854

    tank wings tolerance 0.5
      level 60 1180          # what the tank holds, and the arm of all of it
      level 144 1219         # the weights rise, and the last is the capacity

    end

A tolerance is how far, in mm, packing may move each arm of that table or tank. A tank has one or
more levels, whose weights are packed exactly. An empty tank has no moment, and from level to level
the moment runs in a straight line.

A vertex at a spike can move far, even if the spike is tiny. That's safe, but good loads are then
rejected. So `pack` warns, on standard error, of each vertex that moves by more than 1/100 of its
envelope's span in weight or in arm. It still writes the file, and exits with 0.

    warning: envelope takeoff: the vertex at 37230.000 kg, 18430.000 mm moved far, by +10.832 kg and +619.024 mm

Floats are stored as offsets from an origin, which is the middle of the values. To choose another,
end an envelope's heading with `origin KG MM`, or a table's or a tank's with `origin MM`. The floats
are then spaced at about 1/1,000 of the distance from the origin, or closer.

So a far origin limits how fine an envelope can be. With an origin arm of 0, an airliner's floats
are 16 mm apart. An ordinary envelope still packs, though its vertices move further. But one that's
only a few floats across, or has a spike, a slit or a neck that is, may be refused as too fine. The
message then suggests leaving out its `origin`, which usually gives much closer floats.

## Writing a plan
| Line | What it does |
|-|-|
| `load KG at MM` | It puts weight on board at an arm. |
| `load KG in TABLE POSITION` | It puts weight on board at one of a table's positions. |
| `unload KG at MM`, `unload KG in TABLE POSITION` | They take weight off in the same ways. |
| `fuel KG in TANK` | It adds fuel to a tank. Tanks start empty. |
| `check ENVELOPE` | It judges what the lines above it have left on board. |
| `burn KG from TANK within ENVELOPE` | It takes fuel out of a tank, and judges every gram of that. |

**Burns.** Fuel's arm moves as its tank empties, so a flight can be inside the limits at takeoff and
at landing, and outside in between. A burn is accepted just if `check` would accept every gram of
it, including both ends. An accepted burn's row shows its end, and a rejected one's shows the first
gram that's rejected. Either way, the plan goes on with all of that fuel burned, and may add more
loads and fuel. The range allows for a tank's tolerance on just the fuel that's still in it. With
the sources named, a burn's original CG is at the row's weight, and its original verdict is on the
whole burn.

**Unloads.** An `unload` may take off part of a load, several at once, or equipment that was counted
in the empty weight, as the flight in examples/stop.txt does. It can't take off more than is on
board at that line, not counting fuel, and it never changes what a tank holds. The range allows for
a table's tolerance on just the difference between what's been loaded and unloaded at each position,
so a load that has left no longer widens it.

If more has left a position than was loaded there, that's either equipment or a mistyped line. So
`check` warns, on standard error, at each `unload` of more than 0 kg that leaves its position short,
with the whole shortfall at that line. The rows and the exit code don't change. An `unload` at an
arm never warns, and nor does a plan that's refused.

    warning: line 5: 500.000 kg more has left cabin 1 than was loaded there

## The onboard unit's part
The top of src/image.stet describes the packed file, which holds up to 65,534 bytes. The onboard
unit calls `image.open`, `onboard.check` and `onboard.check_burn`, which read the file in place and
use only integers.

They take an unload as an item with a negative weight. Give them each position's total as one item,
or the range will be wider than it need be, though still safe. If unloads leave a moment that's too
large for a verdict's `band`, the load is rejected, and `excess` has the moment.

## What's proved, and what's only tested
A proof covers every input, and a test covers only those that it tries. `stet prove` checks the
proofs, and `stet test --scripts` runs the tests.

### What a loading engineer relies on
**Every file is checked as it's packed.** `pack` reads its own bytes back, and writes nothing unless
each envelope passes an exact test of having only moved inward, each level has its exact weight, and
each arm is within the recorded tolerance, which is no looser than the source's. `compare` makes the
same check. These promises are proved of any file that passes it:

1. **It never accepts a load that the original rejects,** when the load is worked out exactly from
   the source's tables and tanks. Its envelopes admit no point that the originals reject.
2. **The same goes for every gram of a burn,** and for loads with unloads.
3. **A load's true center of gravity is in the range that's worked out.** Rounding that range for
   the report only widens it.
4. **Every index value and every level's arm is within the recorded tolerance.**

These are proved too:

5. **No load goes unchecked at the end of a plan.** A plan is refused unless its last stage comes
   after all of its loads, unloads and fuel.
6. **One rejected stage fails the plan.** When `check` gives verdicts, it succeeds just if the
   packed file accepts every stage, and passes `pack`'s check against any sources that were named.
7. **A file whose length, version or counts disagree is refused** before its checksum, names or
   values are looked at.
8. **The onboard unit's calls never allocate, free or crash, and always finish,** whatever the bytes
   are. Totaling each position is left to the caller, and `envtab check` uses the heap for that.

The proofs begin at the numbers that were read from the text, and end at the verdicts, before those
are printed. A program that refused everything would satisfy them too. So these promises, which
matter just as much, are **only tested**:

- Sources and plans are read correctly. A number is read exactly or refused, however it's spelled,
  and a file that was cut short is refused. The examples are cut at every byte.
- Each stage is judged on the right things, which are the envelope and any burn that it names, the
  loads and unloads above it, and what each tank holds by then.
- Each command works on the files that it was given, and its reports, messages and exit codes come
  out right.
- An ordinary envelope, with no spike, slit or neck, does pack, even with an origin arm of 0. Each
  vertex and index value moves little, and a load that's clear of the limits is accepted.
- The proofs' terms mean what they should. They say what a float's bits stand for and where each
  value is in the file, and take a polygon's inside to be its edges and the points that they wind
  around. test/second_reader.py judges random star-shaped and stepped envelopes by another method.
  It also judges `compare`'s rows, `pack`'s warnings, and both of `check`'s verdicts on loads,
  unloads and short burns that are on a limit or just beside one.

### The rest
This much more is proved of checking a plan:

- A burn's verdict is the one that `check` gives for its first rejected gram, or for its last gram
  if none is rejected. The original's verdict on a whole burn is only tested, by trying every gram.
- Rounding never narrows a packed tank's range of moments, and widens it by at most 0.000001 kg·mm
  each way.
- No `unload` takes off more than is on board, not counting fuel.
- Loading something and then unloading it from the same place doesn't change the totals that the
  packed file judges later stages from. That their rows are the same is only tested.
- If the onboard unit gives a verdict for each position's total, a plan's totals get the same one.
- The unloads that are picked for a warning are just those that take weight from a position and
  leave it short, in order, each with its whole shortfall. Printing them is only tested.

This much more is proved of packing:

- Every envelope that's been read from a source, or packed, runs counterclockwise and never crosses
  or touches itself.
- `pack` saves only bytes that passed its check, and only after the system has said that the output
  isn't any of the sources that it was given.
- It saves over a file only after finding that it's empty or begins with `PENV`. Another program
  could still write the file in the instant after that. Telling standard output and standard error
  from a file, by their names, is only tested.
- The vertices that are picked for a warning are just those that moved far. That `pack` looks at
  every envelope, and prints a line for each such vertex, in order, is only tested.

`unpack` checks on every run that its text packs to the same bytes, and otherwise prints nothing.

These are only tested:

- `unpack` accepts whatever `pack` writes, and a flipped bit is caught.
- A crash or a failing disk leaves the old packed file or the new one.
- A burn of 50,000,000 kg is quick, along a limit or through the largest files. test/burns.sh allows
  each 10 seconds, and each takes under half of one.
- A plan's time grows in step with its length. test/flights.sh allows 20 seconds for 100,000 stages,
  which take about one.
- An ordinary envelope of 16,000 vertices packs in seconds, even if its origin is at a tip or a
  limit. One with dozens of spikes that are finer than its floats can take much longer to refuse.
