# Reviews

## 2027-01-07, at 35052e6, a second look
Two bugs, both of speed, and both on unusually large input. No wrong verdict, panic or lost data was
found. The code is as it was for the review below, so that one's bug and questions are still open.

### Bug: `check` takes minutes on a plan with many stages
A day's eight flights of an 850-seat aircraft, checked as each passenger boards or leaves. The packed
file is 5 KB, and the plan 400 KB.

    awk 'BEGIN { print "aircraft X\nenvelope e\nvertex 250000 30000\nvertex 250000 40000"
      print "vertex 575000 40000\nvertex 575000 30000\ntable seats tolerance 20"
      for (s = 0; s < 850; s++) print "position", s, 8000 + 65 * s
      print "end" }' > source.txt
    awk -v flights=8 'BEGIN { print "aircraft X\nload 280000 at 36000"
      for (f = 0; f < flights; f++) {
        for (s = 0; s < 850; s++) print "load 84 in seats", s "\ncheck e"
        for (s = 0; s < 850; s++) print "unload 84 in seats", s "\ncheck e" }
      print "end" }' > plan.txt
    envtab pack source.txt -o packed.bin
    envtab check packed.bin plan.txt

- **The right answer:** the same 13,600 rows, in seconds. Nothing limits a plan's length, and
  `unload` is there so that several flights can share one plan. The aircraft is empty after each
  flight, so the rows are just the first flight's, eight times over. A Python script that keeps
  running totals gets the same weights and ranges in 0.2 seconds.
- **What it did:** it gave the right rows after 192 seconds, and printed nothing until then. One
  flight takes 3.5 seconds, two take 14, and four take 53, or 42 in a release.
- **Other inputs:** a week's 42 flights with 180 seats, checked in the same way, took 52 seconds.
  With only 12 stages to a flight, 100 flights with 850 seats were stopped after 150 seconds.
- **How often:** it takes a long plan, such as a program would write. Those 42 flights take 0.4
  seconds with four stages each.

### Bug: with a stated origin, `pack` may take minutes to refuse a large envelope
This is less likely to be met. It's a triangle, with points along two of its sides.

    awk 'BEGIN { print "aircraft X\nenvelope e origin 78000 0"; n = 8000
      for (i = 0; i <= n; i++) printf "vertex %.3f %.3f\n", 37230 + 40770 * i / n, 19500 - 500 * i / n
      for (i = n - 1; i >= 0; i--) printf "vertex %.3f %.3f\n", 37230 + 40770 * i / n, 18430 + 570 * i / n
      print "end" }' > source.txt
    envtab pack source.txt -o packed.bin

- **The right answer:** a file or a refusal, in seconds. Its 16,001 vertices are within the limit,
  and it packs in about 3 seconds with no origin, with `origin 0 0` or with `origin 78000 19000`.
- **What it did:** after 208 seconds it exited with 2, for detail that's too fine near 41724.893 kg,
  19444.875 mm. That's on a straight side, far from any corner, so the refusal itself may be the
  earlier review's bug. With `n = 2000` it's refused after 11 seconds, and with 200 it packs at once.

### For the owner to decide
Nothing new.

### What was tried
- About 130,000 envelopes, from drones to wide-bodies, with no origin or one on or near the
  envelope: converted from index charts or from pounds and inches, traced with jitter or in pixels,
  tapered, slanted, stepped, or with rounded corners. All packed with no warning, apart from those
  that were refused for crossing or touching themselves.
- 6,000 tables and tanks at every scale. The tolerance that `pack` asks for always worked, and
  0.001 mm less never did.
- Sources that were edited after packing. `compare` passed an arm that was just on its tolerance,
  and failed one 0.001 mm past it. Of about 4,000 envelopes with a vertex moved, it passed none in
  which a separate exact test found a packed vertex, or a sampled point of an edge, outside.
- The command line: each spelling of `-o`, `-` and `--`, swapped files, odd and long paths, roundabout
  paths to a source, closed or full outputs, and 200 pairs of `pack`s to one file at once.
- Plans in UTF-16 or Latin-1, or with no-break spaces, a Unicode minus, units or control characters.
- README.md's first commands and its flight with a stop, with a release from a fresh clone.

## 2027-01-07, at 55a4a25, after `unload`
One bug, which errs on the safe side. No load was accepted that the original rejects, from any file
that `pack` wrote, and nothing was wrong with `unload`.

### Bug: with a stated origin, an ordinary envelope may be refused as too fine
    aircraft X
    envelope e origin 0 0
      vertex 32703 18138
      vertex 32703 18722
      vertex 45855 18826
      vertex 46182 18824
      vertex 46509 18823
      vertex 54380 18722
      vertex 54620 18144
    end

- **The right answer:** `pack` writes a file, with a warning for each vertex that moves far. NOTES.md
  refuses an envelope for a spike, a slit or a neck, and README.md says that one without them packs.
  This has none, and its shortest edge is ten floats long. An inward rounding exists, too. Pack these
  vertices with the same heading, and `compare` passes that file against the source above, with no
  shift over 29 kg or 18 mm: `32718.848 18153.472`, `32718.848 18710.528`, `45842.432 18808.832`,
  `46170.112 18808.832`, `46497.792 18808.832`, `54362.112 18710.528`, `54591.488 18153.472`.
- **What it did:** it exited with 2, and said `envelope e has detail that's too fine to round inward
  in 16 bits`. That names no vertex, and doesn't point to the origin. Without `origin 0 0`, it packs.
- **Another input:** `origin 57600 0`, with `37230 18430`, `37230 19520`, `78000 19520`,
  `78000 18530`, `38270 18432.6` and `38250 18432.5`. Without the vertex at 38270, it packs.
- **How often:** 14 of 955 ordinary envelopes with `origin 0 0`, and none of over 200,000 with no
  stated origin. Every case had an origin arm of 0, far from the envelope.

### For the owner to decide
Each of these is as the documents say, or isn't ruled out by them, but could hurt a user. The plans
are for the file that's packed from examples/.

1. **An `unload` from the wrong position gets no warning.** After `load 42600 at 18850`,
   `load 2200 in hold fwd` and `load 500 in cabin 11`, the line `unload 500 in cabin 11` leaves a
   load that `check zero-fuel` rejects. Mistype it as `cabin 1`, where nothing was loaded, and the
   load is accepted, with its CG 215 mm too far aft. The ticket allows this, for equipment. Should
   `check` warn when more has left a position than was loaded there?
2. **`pack` replaces a source that it wasn't given.** `pack -o t*.txt envelopes.txt`, with the
   output's name forgotten, writes over tables.txt and exits with 0. Should it refuse to replace a
   file that isn't a packed one?
3. **A load at exactly the maximum weight is rejected,** as NOTES.md says. `load 78000 at 19100`
   fails `check takeoff`, whose packed limit is 77,987.84 kg. That's safe, but loading up to the
   maximum is common, and README.md doesn't mention it.
4. **An edited file with a new checksum is trusted,** as the owner has agreed. With one origin
   changed, `load 79000 at 19100` passes `check takeoff`. With the sources named, it exits with 1.

### What was tried
- About 15,000 random plans of loads, unloads, fuel and burns, on random concave envelopes, against
  a separate model in exact fractions that tries every gram. Every row and verdict agreed, and every
  file unpacked and repacked to the same bytes.
- Envelopes with chamfers, notches, steps, curves and points along their edges, of up to 16,000
  vertices. The slowest took about a second to pack.
- Numbers at their limits, far origins, unloads that leave one gram, and about 19,000 altered files
  with good checksums. Nothing panicked or was slow.
- Odd spellings of numbers, CR LF, tabs, a byte order mark, a source named twice, and two plans in
  one file.
- A plan and a packed file cut at every byte, a bit flipped in each of the file's bytes, output
  through links and pipes, `unpack` piped into `pack` and `check`, a full disk, and a packed file
  that was replaced during checks.
