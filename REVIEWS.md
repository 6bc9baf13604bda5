# Reviews

## 2027-01-07, at 55a4a25, after `unload`
One bug, which errs on the safe side. No load was accepted that the original rejects, from any file
that `pack` wrote, and nothing was wrong with `unload`.

### Bug: with a stated origin, an ordinary envelope may be refused as too fine
    aircraft X
    envelope e origin 0 0
      vertex 32703 18138
      vertex 32703 18722
      vertex 45855 18826
      vertex 46182 18824
      vertex 46509 18823
      vertex 54380 18722
      vertex 54620 18144
    end

- **The right answer:** `pack` writes a file, with a warning for each vertex that moves far. NOTES.md
  refuses an envelope for a spike, a slit or a neck, and README.md says that one without them packs.
  This has none, and its shortest edge is ten floats long. An inward rounding exists, too. Pack these
  vertices with the same heading, and `compare` passes that file against the source above, with no
  shift over 29 kg or 18 mm: `32718.848 18153.472`, `32718.848 18710.528`, `45842.432 18808.832`,
  `46170.112 18808.832`, `46497.792 18808.832`, `54362.112 18710.528`, `54591.488 18153.472`.
- **What it did:** it exited with 2, and said `envelope e has detail that's too fine to round inward
  in 16 bits`. That names no vertex, and doesn't point to the origin. Without `origin 0 0`, it packs.
- **Another input:** `origin 57600 0`, with `37230 18430`, `37230 19520`, `78000 19520`,
  `78000 18530`, `38270 18432.6` and `38250 18432.5`. Without the vertex at 38270, it packs.
- **How often:** 14 of 955 ordinary envelopes with `origin 0 0`, and none of over 200,000 with no
  stated origin. Every case had an origin arm of 0, far from the envelope.

### For the owner to decide
Each of these is as the documents say, or isn't ruled out by them, but could hurt a user. The plans
are for the file that's packed from examples/.

1. **An `unload` from the wrong position gets no warning.** After `load 42600 at 18850`,
   `load 2200 in hold fwd` and `load 500 in cabin 11`, the line `unload 500 in cabin 11` leaves a
   load that `check zero-fuel` rejects. Mistype it as `cabin 1`, where nothing was loaded, and the
   load is accepted, with its CG 215 mm too far aft. The ticket allows this, for equipment. Should
   `check` warn when more has left a position than was loaded there?
2. **`pack` replaces a source that it wasn't given.** `pack -o t*.txt envelopes.txt`, with the
   output's name forgotten, writes over tables.txt and exits with 0. Should it refuse to replace a
   file that isn't a packed one?
3. **A load at exactly the maximum weight is rejected,** as NOTES.md says. `load 78000 at 19100`
   fails `check takeoff`, whose packed limit is 77,987.84 kg. That's safe, but loading up to the
   maximum is common, and README.md doesn't mention it.
4. **An edited file with a new checksum is trusted,** as the owner has agreed. With one origin
   changed, `load 79000 at 19100` passes `check takeoff`. With the sources named, it exits with 1.

### What was tried
- About 15,000 random plans of loads, unloads, fuel and burns, on random concave envelopes, against
  a separate model in exact fractions that tries every gram. Every row and verdict agreed, and every
  file unpacked and repacked to the same bytes.
- Envelopes with chamfers, notches, steps, curves and points along their edges, of up to 16,000
  vertices. The slowest took about a second to pack.
- Numbers at their limits, far origins, unloads that leave one gram, and about 19,000 altered files
  with good checksums. Nothing panicked or was slow.
- Odd spellings of numbers, CR LF, tabs, a byte order mark, a source named twice, and two plans in
  one file.
- A plan and a packed file cut at every byte, a bit flipped in each of the file's bytes, output
  through links and pipes, `unpack` piped into `pack` and `check`, a full disk, and a packed file
  that was replaced during checks.
