# Notes

## Open questions
- **What is a "plain pixel grid"?** It's taken to be an 8-bit Netpbm picture, PPM or PGM, as text or
  as raw bytes. A 16-bit one is refused, since rounding it would change a solid color.
- **How many tone layers are "a few", and where do they part?** There are four unless the user asks
  for another number. They divide the range from black to white evenly, except that each cut moves
  by up to a quarter of a tone to where there are fewest pixels, so that a flat wall stays whole.
- **Does "a flat hash table" mean just one?** It's taken to mean open addressing. There's one table
  for each strip of the lattice, so that cores can fill them at once, and a point has only one strip.

## Rules that must always hold
1. A picture of one solid color comes back unchanged.
2. Every pixel is in exactly one tone layer, chosen by its smoothed brightness.
3. The lattice stores only the corners that pixels touch, and none of them twice.
4. Fine texture is smoothed away, but a strong edge stays sharp and stays where it was.
5. A damaged picture is refused with a reason. It never crashes the command.
6. My photograph is never overwritten, and I never get layers of two different runs mixed together.

## Other rules
- The smoothed picture is always a raw color PPM, even if the photo was gray or text. The header's
  comments aren't kept.
- Colors are compared and averaged as they're stored, with no gamma. Brightness is Rec. 601's.
- Anything after the last pixel is refused, including a second picture. Whitespace is allowed
  there, and in a text picture so are comments.
- A tone that no pixel has still gets its layer, which is all white.
- The folder is made if it's missing. A run removes `flat.ppm` and `tone-1.pbm` to `tone-8.pbm` from
  it before it writes, and leaves other files alone. `flat.ppm` comes last, so if it's missing, the
  run didn't finish.
- If the photo is one of those files, the run is refused with exit code 2. That can't be seen if
  the photo comes through a pipe.
- A run waits for another that's writing to the same folder.
