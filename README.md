# flatten

Smooths a reference photograph into flat areas with crisp edges, for tracing, and divides it into a
few tone layers.

    stet build -o tmp/flatten
    printf 'P2 8 1 255  56 66 56 58  200 204 200 204' > tmp/photo.pgm
    tmp/flatten tmp/photo.pgm tmp/traced
    tmp/flatten - tmp/traced --radius 12 --layers 3 < tmp/photo.pgm

The photo is an 8-bit PPM or PGM, raw or text, of up to 65,535 pixels a side. Most picture editors
export those. The folder gets `flat.ppm`, the smoothed picture, and a black-and-white mask for each
layer, from `tone-1.pbm`, the darkest. A mask is black where the picture has that tone.

| Option | Default | What it sets |
|-|-|-|
| `-r`, `--radius` | 1/150 of the longer side, and at least 3 | How far to smooth, from 1 to 1,000 pixels |
| `-t`, `--tolerance` | 20 | How far apart colors can be and still blend, from 1 to 255. Raise it if texture remains, and lower it if edges fade |
| `-p`, `--passes` | 3 | How many times to smooth. More is flatter |
| `-l`, `--layers` | 4 | How many tone layers to write, from 2 to 8 |

It exits with 1 if the photo is damaged or in another format, with 2 for a bad command line or a
file that can't be read, and with 3 if the output can't be written.

## How it works
Each pass is a bilateral filter on a permutohedral lattice in five dimensions. src/grid.stet finds
the cells around sixteen pixels at once, and src/lattice.stet spreads the pixels onto their corners,
blurs those and reads them back. The lattice is cut into strips so that every core can work on it,
and each strip keeps its points in a flat hash table, src/point_table.stet.

A 24-megapixel picture takes about 3 seconds and 150 MB on four cores. An occupied point takes about
130 bytes, so a small radius or tolerance on a noisy picture needs far more, at worst six points for
each pixel.

## What's proved
- Every pixel is in exactly one tone layer, which goes by its brightness, and a brighter pixel is
  never in a darker layer. Where the layers part, the formula for brightness, and that the layers
  are made from the smoothed picture and saved as they are, are only tested.
- A hash table never stores a point twice or loses one, and finds just the points that were added.
  Beyond its first 16 slots, it has at most eight for each point. That the lattice adds only the
  corners that pixels touch, each to a single strip, is only tested.
- No file can make the picture reader panic. That it reads the right pixels is only tested.

## What's only tested
- A picture of one solid color comes back unchanged.
- Grain is smoothed away, while strong edges and thin lines stay. The result equals that of a plain
  lattice in exact arithmetic, is close to a true bilateral filter, and is the same on one core as
  on four.
- The photo is never overwritten, and a crash, a failing disk or two runs at once never leave
  layers of different runs in one folder.

Each run checks that a pixel's corners are in the table when it reads them back.
