# flatten

`flatten` is a command for manga assistants, and anyone else who traces backgrounds from
photographs. Fine texture, such as grain, bricks or leaves, gets in a tracer's way. So the command
smooths a photo into flat areas with crisp edges, and divides it into a few tone layers, from dark
to light. It can also stretch a dark or hazy photo first, and draw the lines to trace.

## Try it
Run these commands from the top of the project. They build the program, make a grainy photo of a
dark building against a light sky, and flatten it.

    stet build -o tmp/flatten
    awk 'BEGIN {
      print "P2 300 200 255"
      for (y = 0; y < 200; y++) for (x = 0; x < 300; x++)
        print (y >= 60 && x >= 80 && x < 220 ? 80 : 210) + int(20 * rand())
    }' > tmp/photo.pgm
    tmp/flatten tmp/photo.pgm tmp/traced --lines

The run prints nothing, and writes seven files into `tmp/traced`. **Open `tmp/traced/preview.pgm`**
in a picture editor, such as GIMP or Krita. It shows the building in one flat gray, with a black
outline, against a white sky.

| File | What it holds |
|-|-|
| `flat.ppm` | The smoothed picture |
| `tone-1.pbm` to `tone-4.pbm` | A black-and-white mask for each layer, from the darkest. It's black where the picture has that tone |
| `lines.pbm` | The lines to trace, in black. It's only written with `--lines` |
| `preview.pgm` | The lines over the tones. It's only written with `--lines` |

## Using it
    flatten PHOTO FOLDER [OPTIONS]

The photo is an 8-bit PPM or PGM, raw or text, of up to 65,535 pixels a side. Most picture editors
export those. A 16-bit photo is refused, since rounding it would change a solid color. To read the
photo from standard input, write `-` for its name. The folder is made if it's missing.

| Option | Default | What it sets |
|-|-|-|
| `-r`, `--radius` | 1/150 of the longer side, and at least 3 | How far to smooth, from 1 to 1,000 pixels |
| `-t`, `--tolerance` | 20 | How far apart colors can be and still blend, from 1 to 255. Raise it if texture remains, and lower it if edges fade |
| `-p`, `--passes` | 3 | How many times to smooth. More is flatter |
| `-l`, `--layers` | 4 | How many tone layers to write, from 2 to 8 |
| `--stretch` | Off | Whether to widen the photo's range before smoothing |
| `--lines` | Off | Whether to write `lines.pbm` and `preview.pgm` too |
| `--edge` | The tolerance | How far apart colors have to be to start a line, from 1 to 255 |
| `--shortest` | 1/75 of the longer side, and at least 4 | The shortest line that's kept, from 1 to 65,535 pixels |
| `--pen` | 1/1,500 of the longer side, and at least 1 | How wide a line is, from 1 to 64 pixels |

The last three need `--lines`. The defaults are rounded down.

The command exits with 1 if the photo is damaged or in another format, with 2 for a bad command
line or a file that can't be read, and with 3 if the output can't be written.

A run replaces or removes what has any of the eleven output names: `flat.ppm`, `tone-1.pbm` to
`tone-8.pbm`, `lines.pbm` and `preview.pgm`. But if a folder has one, even an empty folder, the run
exits with 3, names it, and leaves it and the earlier files alone. A link to a folder is still
replaced. A damaged photo, or one that the output would replace, is refused for that instead.
Other files in the folder are left alone. `flat.ppm` is put in place last, so if it's missing, the
run didn't finish.

## The layers
Each pixel goes into one layer, by its Rec. 601 brightness in `flat.ppm`. The layers divide the
range from black to white evenly, except that each cut moves by up to a quarter of a tone, to where
there are fewest pixels. That keeps a flat wall in one layer.

## Stretching
Use `--stretch` if a dark or hazy photo lands in just one or two tones, or loses its outlines.
1. All the photo's red, green and blue samples are put together, in order. A gray pixel counts as
   three.
2. 1/200 of them are set aside at each end, rounded down, so that a street lamp doesn't decide the
   range. The smallest sample left is the low point, and the largest is the high point.
3. If the two are less than 24 apart, or the photo is all of one color, it isn't stretched.
   Otherwise a sample v becomes 255(v − low)/(high − low), rounded to the nearest, with halves going
   up, and kept within 0 to 255.

Smoothing, tones and lines then work on the stretched samples, with the same options and defaults.

The limit of 24 keeps a blank wall's grain from becoming noise, but it holds for a very faint scene
too. A photo that isn't stretched gives the same files as without `--stretch`. If that run succeeds,
it exits with 0, and prints this once on standard error:

    flatten: the photo has too little contrast to stretch, so it wasn't stretched

**Detail beyond the two points is lost,** as in any editor. Every sample below the low point becomes
0, and every one above the high point 255. Grain is stretched too, so if it remains, raise
`--tolerance`.

## The lines
`lines.pbm` is black on the lines, and `preview.pgm` shows them in black over the tones, which run
evenly from gray 64 to white. Every run removes an earlier run's two, even without `--lines`.

- **Too many lines?** Raise `--shortest` to lose specks and short scraps, or `--edge` to lose faint
  outlines. If bricks or leaves are still drawn, smooth them away with a higher `--tolerance`, which
  raises the default `--edge` too, or with a larger `--radius` or more `--passes`.
- **Too few?** Lower `--edge` for faint outlines, or `--shortest` for small things. If an outline
  has been smoothed out of `flat.ppm`, lower `--tolerance`.
- **Two lines along one edge?** See "Soft edges" below.

The lines go by the colors of `flat.ppm`, so they also part two areas of one tone.
1. **Steps.** The step between two pixels that are side by side, or one above the other, is their
   largest difference in red, green or blue. Steps beyond the border are 0.
2. **Marks.** Along each row from the left, and each column from the top, a step makes a mark if
   it's greater than the step before it, no less than the one after, and at least half of `--edge`,
   unrounded. The mark goes on the darker of its two pixels, by whole-number brightness, or on the
   left or upper one in a tie. A pixel is strong if a step that marked it is at least `--edge`.
3. **Strokes.** Marks that touch, even at a corner, are one stroke. It's kept if it has a strong
   pixel, and spans at least `--shortest` columns or that many rows.
4. **The pen.** Each pixel of a kept stroke blackens a square, `--pen` wide, that's centered on it
   and cut off at the border. An even width has its extra column on the right, and its extra row
   below.

### Soft edges
An edge that's blurred over several pixels, as in a large photo that's a little out of focus, can be
smoothed into a stripe of an in-between color. Each side of the stripe then gets a line, where a
tracer would draw one. It could be a real stripe, so the lines aren't merged.

Raising `--tolerance` helps, and the stronger the edge, the more it takes. In a photo of 6,000 by
200 with an even ramp of 12 pixels:

| The edge | Two lines or more | One line | No line |
|-|-|-|-|
| Gray 60 to 180 | The defaults | `-t 40`. With `-t 30`, two run together as a thick one | `-t 80`, unless you add `--edge 20` |
| Black to white | The defaults, and even `-t 60` | `-t 100` | `-t 160` |

So no one value suits every edge, and a high one smooths fainter outlines away. It also raises the
default `--edge`, so set that yourself if lines go missing. `--stretch` makes edges stronger, so
they need more. Shrinking the photo first helps too: at 1,000 wide, with a ramp of 2 pixels, both
edges get one line. A larger `--radius` or more `--passes` didn't remove the gray edge's stripe.

## Limits
- A soft edge can get two lines or more, as "Soft edges" above says.
- A raw photo whose header ends in CR LF, a Windows line end, is refused, since the LF could be its
  first sample. Save it with just an LF after the 255, or as text.
- A raw photo is refused too if the byte that would be its first sample is a blank (9 to 13, or 32),
  and any byte follows what would be its last pixel. That blank could belong to the header, and
  would then shift every color. The run exits with 1, and makes no folder. This includes a few sound
  files. Save it with just an LF after the 255 and nothing after the pixels, or as text.
- In a raw photo, a comment that's parted from the 255 by a blank is read as samples. That's refused
  unless the bytes left over are all blanks, and then every color is shifted.
- A text photo that's cut inside its last number is accepted, with that one sample wrong.
- A photo that's a link in the output's folder, and leads out of it, is refused with exit code 2,
  so that the command needn't be allowed to read every file. Name it by its real path.
- A photo that comes through a pipe can't be recognized as one of the output's files, so
  `cat out/flat.ppm | flatten - out` replaces it. Named, or redirected with `<`, it's refused.
- The last look for a folder in the way comes just before the earlier files are removed. One that
  another program makes after that can still cost you those files.
- The earlier files' permissions aren't kept. A file that you made read-only is replaced all the
  same, and one that you made private comes back with the permissions of any new file.
- A run doesn't start smoothing until any other run into the same folder has ended. It waits
  silently, with no time limit, so `flock out flatten photo.ppm out` never ends.

### A photo that changes
Let the photo finish saving before you start a run, and don't change it until the run ends. A change
is only noticed if it alters the file's size or modification time after the reading has begun.

| The photo | If such a change is noticed |
|-|-|
| A raw PPM that's read as it's needed (see "How it works") | The run exits with 2, and the earlier files stay. A change after the last row has been read has no effect |
| Any other file | It's read again, unless it was only added to. If it keeps changing, the run exits with 2. A change after it has been read has no effect |
| A pipe, or standard input that's partly read or is open for writing too | No change is looked for |

These changes may be missed:
- A write that's already under way when the reading begins, even a single ordinary one.
- A write through a memory mapping.
- A change that keeps the size, and either puts the time back or comes within one tick of the disk's
  clock of the change before it.

The run may then exit with 0 and give a picture that's neither the old photo nor the new one. It may
mix the two, or with `--stretch`, stretch one by the other's points. A photo that's caught half
saved may also be refused as damaged. If another file is renamed over the photo, the run goes on
with the one that it opened.

## How it works
Each pass is a bilateral filter on a permutohedral lattice in five dimensions. It spreads the pixels
onto the corners of their cells, which are the lattice's points, blurs those, and reads the pixels
back. A level is all the points at one height in the picture, and has its own hash table.

| Where | What it does |
|-|-|
| src/main.stet | Reads the command line, and chooses the exit code |
| src/photo.stet, src/netpbm.stet | Read the photo, or refuse it if it's damaged |
| src/pipeline.stet, src/smoother.stet | Send the picture through all the passes a band of rows at a time, while the next band is read and the last one written |
| src/survey.stet, src/stretch.stet | Find the photo's two points, and stretch each band as it's read |
| src/lattice.stet, src/level.stet | One pass. It keeps only the levels of the lattice that are near its band |
| src/point_table.stet | The flat hash table that holds a level's points |
| src/tile.stet, src/patch.stet | A core's share of a band. Its pixels are added up in a small cache, src/tag_table.stet, so that a corner costs the lattice one lookup |
| src/pixel_splat.stet, src/pixel_slice.stet | The loops for busy areas, sixteen pixels at a time |
| src/cell_splat.stet, src/cell_slice.stet | The loops for flat areas, which give the same answer with less work for each pixel |
| src/tones.stet, src/shades.stet | Make the layers from the picture as it's written |
| src/lines.stet, src/marks.stet, src/strokes.stet, src/pen.stet | Read the finished picture back a band at a time, and draw its lines |
| src/preview.stet | Lays the lines over the tones |
| src/histogram.stet, src/bitmap.stet | Count bytes for the survey and the tones, and pack bits for the layers and the lines |
| src/transcript.stet, src/output.stet, src/output/ | Write the files under hidden names, and put them in place |
| src/netpbm_format.stet, src/corners.stet, src/tag_proofs.stet, src/moment_limits.stet, src/mark_rules.stet, src/stroke_rules.stet, src/stretch_rules.stet, src/bitmap_rules.stet, src/output/rules.stet | Definitions and lemmas for the proofs, which aren't built |
| src/main.tests, src/runs/ | Test the whole command on a simulated machine, with the helpers in src/runs.tests |
| src/plain_*.tests | Slow, plain versions that the tests compare the code with |
| test/ | Scripts that try the built program on real files and large photos |

On four cores with AVX-512, a raw 24-megapixel street scene takes about:

| Options | Time | Memory |
|-|-|-|
| The defaults | 0.5 s | 110 MB |
| `-r 10 -t 10` | 1.7 s | 165 MB |
| `-r 80 -t 35 -p 5 -l 6` | 0.6 s | 120 MB |

A raw PPM in a file is read as it's needed, if the file ends at its last pixel and its header is at
most 4,096 bytes. Any other photo is held whole, at three bytes a pixel, and while a gray or text
one is read, so is its file. A large radius needs more memory, as more rows are in reach at once:
`-r 1000 -t 10` takes 420 MB.
Noise with a small tolerance as well needs far more, at worst six points for each pixel.

`--lines` adds about a third to such a street's time, and next to nothing to its memory, as the
smoothing is over by then. It holds one more byte for each pixel, and four for each pixel of the
largest stroke, so a photo far larger than that takes about twice the memory.

`--stretch` reads the photo once more, a piece at a time, and adds up to a tenth to the time and
next to nothing to the memory. Beyond that, a photo with more contrast takes more smoothing, just as
if an editor had stretched it. In all, a very dark street took half as long again as without
`--stretch`, and 89 MB against 65 MB.

## What's proved
`stet prove` shows that these hold for every photo and option. The proofs trust the disk, and that
no other program changes the photo or the output during a run. They don't show that the smoothed
colors are right, or anything else that's under "What's only tested".

**The layers**
- Each pixel of `flat.ppm` is black in exactly one mask. That mask goes by the pixel's Rec. 601
  brightness, and a brighter pixel is never in a darker one. The files have the right headers, and
  are all of one size.
- Each tone begins within a quarter of a tone of an even division.

**The lines**
- `lines.pbm` is black just where the four rules above say, for the `flat.ppm` beside it. So a
  stroke is drawn whole or not at all, there's no ink but the kept strokes', and a solid `flat.ppm`
  has no lines.
- `preview.pgm` is 0 just where `lines.pbm` is black, and elsewhere has the gray of the pixel's
  layer. Both have the right headers, and the picture's size.

**Stretching**
- The low and high points are those that the steps above give, whether the photo is raw or text.
  It's left unstretched if and only if they're less than 24 apart or it's all of one color.
- The smoothing is given that stretch if `--stretch` is on, and none otherwise.
- A band of rows that's given a stretch has every sample changed by the exact formula. One that's
  given none is untouched.
- The formula never turns the darker of two samples into the lighter. Two different samples between
  the points stay different, and two that are 1 apart end up at most 11 apart.

**The photo**
- A photo that can be read is accepted if and only if it's one whole 8-bit PPM or PGM, as
  src/netpbm_format.stet defines that. A text photo that's cut inside its last number still counts
  as whole.
- Each band of rows that's read has the file's own pixels.
- A raw photo is never accepted if its header ends in CR LF, or if it has a second blank and bytes
  to spare. So extra blanks between a header and a full set of pixels never shift the colors.
- Of the photos that are read to their end, just those get those two reasons.
- If the photo is refused as damaged, the run exits with 1, and hasn't opened or made its folder.
- No bytes can crash the opening of a photo or the reading of a band, unless memory runs out.
- Reading only stops early if the photo is damaged.

**The lattice**
- No point is stored twice in a pass, on one level or on two.
- A table never loses a point, and holds just those that were added. It has at most eight slots for
  each, or 16 in all if that's more. A search finds a point if and only if it's there.
- A table knows a point by a number, its key. Two corners never share a key, and a step from one's
  key leads to no corner but its neighbor.
- A core's cache knows a point by a shorter number, its tag. Within the area that tags are made to
  cover, two corners never share one, and each leads back to its corner's key.
- A level that has been dropped is never asked for again, and no level is blurred while a later row
  could still add to it.
- In busy areas, a pixel's six tags are those of its cell's six corners. Its six shares add up to
  its whole weight, and none is negative. In flat areas, the sums that are kept for a cell never
  overflow.

**The folder**
- A run opens one folder, and changes files only there, even if another takes its name meanwhile.
- If the photo is known to be in a file, nothing is saved until a check has answered that the run
  won't replace it. A piped photo isn't protected.
- No new file gets its name until it's on the disk and an earlier run's files have all been removed.
  So a run that fails or is stopped just then can leave neither run's files complete.
- Before it removes any of them, a run has looked at all eleven names and found no folder.
- At that point the earlier `flat.ppm` is removed first, and its lines and preview before any layer.
- The new layers are named first, then any lines and preview, and `flat.ppm` last. A run that gets
  past its command line and exits with 0 has named them all.

## What's checked on every run
If one of these failed, the run would stop before it replaced any file.
- A picture of one solid color comes back unchanged. This isn't proved, since the prover can't
  follow the exact sums in F64 or the rounding from F32. It's also tested with every value of red,
  green and blue, in the loops for both flat and busy areas, and from the finest grid to the
  coarsest.
- Each pass gets its bands in order, and `flat.ppm` gets as many rows as its header says.

## What's only tested
`stet test --scripts` tries these on many cases, but nothing proves them.

**The smoothing and the options**
- The smoothed colors are right. They equal those of a plain lattice in exact arithmetic, which has
  its own axes and units, in flat areas and busy ones.
- Grain is smoothed away, while strong edges and thin lines stay. The result is close to a true
  bilateral filter, and is the same on one core as on four.
- Rows are smoothed and written in their right places.
- The options and their defaults take effect, beyond what's proved of `--stretch`. For `--radius`,
  `--tolerance` and `--passes`, the whole command is compared with the plain lattice.

**The layers and the lines**
- Each tone begins where there are fewest pixels.
- Asking for lines leaves `flat.ppm` and the layers as they would have been.

**Stretching**
- Every band is given the stretch, and the files are those of a photo that was stretched beforehand.
- A run says when it has left a photo unstretched.

**The photo**
- The right file is read, and a named photo and a piped one give the same files.
- Reading stops soon after any damage. CR LF or a second blank is then still given as the reason.
- Nothing crashes after the photo has been opened, such as finding the stretch, smoothing or
  drawing.
- A raw PPM that's read as it's needed is refused if its size or time changes.

**The lattice**
- The stored points are just the corners that pixels touch. The proofs leave out a core's cache
  itself, that it stays within its tags' area, and how corners are found in flat areas.
- However tall the picture is, a pass holds only the levels near one band.

**The folder**
- Each file gets the name given above, and has a hidden one until it's finished.
- The check that a run won't replace the photo does recognize the photo.
- A run notices that its folder has been moved.
- If a folder has an output's name, the run exits with 3 and names it.
- The earlier files aren't removed until the new ones are ready, and other files are left alone.
- A crash, a failing disk or two runs at once never leave files of different runs in one folder,
  apart from hidden drafts.
