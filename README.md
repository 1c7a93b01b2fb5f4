# flatten

Smooths a reference photograph into flat areas with crisp edges, for tracing, and divides it into a
few tone layers.

    stet build -o tmp/flatten
    printf 'P2 8 1 255  56 66 56 58  200 204 200 204' > tmp/photo.pgm
    tmp/flatten tmp/photo.pgm tmp/traced
    tmp/flatten - tmp/traced --radius 12 --layers 3 < tmp/photo.pgm

The photo is an 8-bit PPM or PGM, raw or text, of up to 65,535 pixels a side. Most picture editors
export those. The folder gets `flat.ppm`, the smoothed picture, and a black-and-white mask for each
layer, from `tone-1.pbm`, the darkest. A mask is black where the picture has that tone.

| Option | Default | What it sets |
|-|-|-|
| `-r`, `--radius` | 1/150 of the longer side, and at least 3 | How far to smooth, from 1 to 1,000 pixels |
| `-t`, `--tolerance` | 20 | How far apart colors can be and still blend, from 1 to 255. Raise it if texture remains, and lower it if edges fade |
| `-p`, `--passes` | 3 | How many times to smooth. More is flatter |
| `-l`, `--layers` | 4 | How many tone layers to write, from 2 to 8 |

It exits with 1 if the photo is damaged or in another format, with 2 for a bad command line or a
file that can't be read, and with 3 if the output can't be written.

## How it works
Each pass is a bilateral filter on a permutohedral lattice in five dimensions. It spreads the pixels
onto the corners of their cells, blurs those, and reads the pixels back.

| Where | What it does |
|-|-|
| src/pipeline.stet, src/smoother.stet | Send the picture through all the passes a band of rows at a time, while the next band is read and the last one written |
| src/lattice.stet, src/level.stet | One pass. It keeps only the levels of the lattice that are near its band |
| src/point_table.stet | The flat hash table that holds a level's points |
| src/tile.stet, src/patch.stet | A core's share of a band. Its pixels are added up in a small cache, src/tag_table.stet, so that a corner costs the lattice one lookup |
| src/pixel_splat.stet, src/pixel_slice.stet | The loops for busy areas, sixteen pixels at a time |
| src/cell_splat.stet, src/cell_slice.stet | The loops for flat areas, which give the same answer with less work for each pixel |
| src/tones.stet, src/output.stet | Make the layers, and put the files in place |

On four cores with AVX-512, a raw 24-megapixel street scene takes about:

| Options | Time | Memory |
|-|-|-|
| The defaults | 0.5 s | 110 MB |
| `-r 10 -t 10` | 1.7 s | 165 MB |
| `-r 80 -t 35 -p 5 -l 6` | 0.6 s | 120 MB |

A raw PPM in a file is read as it's needed. Any other photo is held whole, at three bytes a pixel. A
large radius needs more memory, as more rows are in reach at once: `-r 1000 -t 10` takes 420 MB.
Noise with a small tolerance as well needs far more, at worst six points for each pixel.

## What's proved
- Given rows of brightness levels, each pixel is in exactly one tone layer, which goes by its level,
  and a brighter pixel is never in a darker layer. Where the layers part, the formula for
  brightness, and that the levels come from the smoothed picture and the layers are saved as they
  are, are only tested.
- A level's hash table never stores a point twice or loses one, and holds just the points that were
  added. Beyond its first 16 slots, it has at most eight for each point. A search for one point
  finds it if and only if it's there. The blur's search for many points at once is only tested, and
  so is the rule that the lattice adds just the corners that pixels touch, each to a single level.
- No bytes can make the picture parser, src/netpbm.stet, panic. That it reads the right pixels is
  only tested, as is reading a raw PPM from its file a band at a time.

## What's only tested
- A picture of one solid color comes back unchanged.
- Grain is smoothed away, while strong edges and thin lines stay. The result equals that of a plain
  lattice in exact arithmetic, in flat areas and busy ones, is close to a true bilateral filter, and
  is the same on one core as on four.
- However tall the picture is, a pass holds only the levels near one band.
- The photo is never overwritten, and a crash, a failing disk or two runs at once never leave
  layers of different runs in one folder.
