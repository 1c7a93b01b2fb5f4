# Reviews

## 2027-01-09, at a008d85
**No bug found.**

### What I tried
- **A separate model of the whole command,** in C, with a plain lattice in exact arithmetic. Every
  file matched, byte for byte, on 2,690 generated photos and four of 20 to 24 megapixels. They
  covered the ends of most options' ranges, sides of 1 and 65,535, the edges of tiles and bands,
  noise, flat areas, all four formats, named, redirected and piped, and one to four cores. I had no
  real photograph.
- **The largest photo,** 65,535 square, with `--lines --stretch -l 2`. `flat.ppm` and the lines were
  right, in 59 s and 9.8 GB. The slowest 24-megapixel run, `-r 1000 -t 1`, took 24 s and 7 GB.
- **Odd and damaged photos:** signs, huge numbers, comments, samples that look like a header, two
  pictures in one file, and endless streams.
- **Files:** links, hard links, FIFOs, `/dev/stdin`, odd names, one output folder inside another, a
  photo that's cut, rewritten or replaced during a run, a moved folder, and limits on file size and
  open files.
- **500 runs that were sent a signal, and 60 rounds of four runs at once.** No folder had files of
  two runs.

### For the owner to decide
I saw each of these. They follow from what README.md or NOTES.md says, but could hurt a user.
1. **`--stretch` ruins a nearly blank photo.** A wall of grays 200 and 201, at random, is one tone
   with no lines. Stretched, it's black and white noise, and over a third of it is ink. A solid
   (100, 150, 200) with one sample off by 1 becomes (0, 128, 255), which is the open question in
   NOTES.md. Should a stretch have a limit?
2. **A raw header with a second blank after the 255 can shift every color.** Take `P6 2 1 255 \n`,
   with a space before the LF, and two pixels of (200, 50, 32). With `-t 1` it exits with 0, and
   gives (10, 200, 50) and (32, 200, 50). That's Netpbm's own reading, but it's the harm that CR LF
   is refused for. It's only accepted if the last sample is 9 to 13 or 32, as in a dark corner.
   Should it be refused too?
3. **An ordinary write to the photo is missed if it's already under way when the run starts.** I
   overwrote a raw 24-megapixel gray of 40 with 220, in place and in one `write`, and started
   `--stretch` just after that began. All 15 runs exited with 0 and gave 255, which is neither
   picture. The check does go by size and time, but the only miss that's named is a memory mapping.
4. **A run that can't remove an earlier file leaves neither run's files.** With a folder named
   `out/tone-7.pbm` that isn't empty, it removed the earlier picture, lines and layers, and its own
   drafts, and exited with 3. A signal at that moment can leave an incomplete set too.
5. **A `lines.pbm` of the user's own is removed without a word,** even without `--lines`. So lines
   that were touched up by hand are lost on the next run into that folder.
6. **The limit on links covers linked folders too.** If `Pictures` is a link to another place,
   `flatten Pictures/a.ppm .` exits with 2, and tells the user to edit package.stet.
7. **A raw PPM that's held whole isn't always refused if it changes,** though NOTES.md says so. One
   with an LF after its last pixel, changed once while it was being read, exited with 0. The result
   was wholly the new picture, so only the wording seems wrong.

Three limits that the owner has accepted are as README.md says. A text photo that's cut inside its
last number is accepted, `cat out/flat.ppm | flatten - out` replaces the photo, and a write through
a memory mapping gives a mixed picture.

## 2027-01-09, at 2fdf1c5
**No bug found.** I looked where the review above didn't.

### What I tried
- **Every pair of `--radius` and `--tolerance`,** all 255,000, for one pass on a small generated
  photo each. `flat.ppm` always matched a plain lattice in C, byte for byte. The pairs were shared
  among the plain build, the release and a build without AVX-512.
- **A real photograph,** of a circuit board, whose picture, preview and lines looked right. Enlarged
  or tiled to 24 megapixels in four ways, it gave the same files from all three builds, and with
  `STET_CORES=32`. I had no real street or full-size camera file.
- **Pictures with a known answer.** Sharp edges and one-pixel wires, at random angles and with a
  contrast of 60 or more, came back exactly, even after 200 passes. A grainy wall of any gray from
  10 to 245 stayed in one layer, with 2, 4 or 8 layers.
- **Time.** 225 pairs of radius and tolerance had no slow spot. It grows about in step with
  `--passes`, tried up to 100 at 24 megapixels and 100,000 on two pixels.
- **3,185 runs of the built program with a system call made to fail,** such as a read, write, sync,
  rename or lock. Exit code 0 always meant a full, right set of files. No folder mixed two runs, or
  had `flat.ppm` without the rest. A run that can't start a thread says that it's out of memory,
  exits with 102, and keeps the earlier files.
- **Command lines:** Japanese and Shift-JIS names, names with wildcards, paths with `..`, closed
  standard streams, `/dev/fd`, and mistyped or repeated options.

### For the owner to decide
The seven points above are still open, and these are new. I saw each, and none breaks a stated rule.
1. **A soft edge can become a stripe with two lines.** Take a gray photo of 6,000 by 200 that's 60
   on the left and 180 on the right, with an even ramp 12 pixels wide between them. With `--lines`,
   `flat.ppm` has a stripe of about 125 there, 5 pixels wide, and `lines.pbm` has two lines, where a
   tracer would draw one. From black to white it has four, with `--pen 1`. A true bilateral filter
   makes the stripe too, and the lines follow their rules. But a large photo that's a little out of
   focus has such edges. For the first photo `-t 30` gives one line, while `-p 10` and `-r 100`
   still give two, and `--edge 60` gives none. Should README.md say so, or near lines be merged?
2. **A new run ignores the earlier files' permissions.** Files that were made read-only to keep them
   are replaced without a word. A private `flat.ppm`, of mode 600, comes back as 644.
3. **A run that waits for its folder says nothing, and has no time limit.** So
   `flock out flatten a.ppm out` hangs, since it waits for the lock that its own caller holds.
4. **A folder named through a missing one is refused for the wrong reason.** If `new` doesn't exist,
   `flatten a.ppm new/../out` exits with 3, says that access is denied, and mentions package.stet.
