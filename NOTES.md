# Notes

## Open questions
- **What is a "plain pixel grid"?** It's taken to be an 8-bit Netpbm picture, PPM or PGM, as text or
  as raw bytes. A 16-bit one is refused, since rounding it would change a solid color.
- **How many tone layers are "a few", and where do they part?** There are four unless the user asks
  for another number. They divide the range from black to white evenly, except that each cut moves
  by up to a quarter of a tone to where there are fewest pixels, so that a flat wall stays whole.

## Rules that must always hold
1. A picture of one solid color comes back unchanged.
2. Every pixel is in exactly one tone layer, chosen by its smoothed brightness.
3. The lattice stores only the corners that pixels touch, and none of them twice.
4. Fine texture is smoothed away, but a strong edge stays sharp and stays where it was.
5. A damaged picture is refused with a reason. It never crashes the command.
6. My photograph is never overwritten, and I never get layers of two different runs mixed together.
