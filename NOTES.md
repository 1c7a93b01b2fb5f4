# Notes

## Open questions
- **What is a "plain pixel grid"?** It's taken to be an 8-bit Netpbm picture, PPM or PGM, as text or
  as raw bytes. A 16-bit one is refused, since rounding it would change a solid color.
- **How many tone layers are "a few", and where do they part?** There are four unless the user asks
  for another number. They divide the range from black to white evenly, except that each cut moves
  by up to a quarter of a tone to where there are fewest pixels, so that a flat wall stays whole.
- **Does "a flat hash table" mean just one?** It's taken to mean open addressing. There's one table
  for each level of the lattice, which is all its points at one height in the picture. So cores can
  fill them at once and finished ones can be dropped, and a point has only one level.
- **Does a cache count as storing a point twice?** It's taken not to. Each core adds up its pixels'
  shares in a cache of a fixed size, and lists them until its band has been added to the lattice. So
  neighboring tiles may each hold part of one corner's sum for that long.
- **Should a text photo have to end in whitespace?** It needn't, so one that's cut inside its very
  last number is accepted, with that sample wrong.
- **May the photo be a link in the output's folder that leads out of it?** It's refused with exit
  code 2, and has to be named by its real path. Allowing it means letting the command read any file.

## Rules that must always hold
1. A picture of one solid color comes back unchanged.
2. Every pixel is in exactly one tone layer, chosen by its smoothed brightness.
3. The lattice stores only the corners that pixels touch, and none of them twice.
4. Fine texture is smoothed away, but a strong edge stays sharp and stays where it was.
5. A damaged picture is refused with a reason. It never crashes the command.
6. My photograph is never overwritten, and I never get layers of two different runs mixed together.
7. A raw photo whose header ends in CR LF is always refused, and my earlier files stay as they were.

## Other rules
- The smoothed picture is always a raw color PPM, even if the photo was gray or text. The header's
  comments aren't kept.
- Colors are compared and averaged as they're stored, with no gamma. Brightness is Rec. 601's.
- A raw header ends in CR LF if the one blank that ends it is a CR and the next byte is an LF, even
  if that CR ends a comment straight after the 255. That's the reason that's given however many
  bytes follow, unless the header is wrong in another way too.
- Anything after the last pixel is refused, including a second picture. Whitespace is allowed
  there, and in a text picture so are comments.
- A damaged photo is read at most about four times as far as its first damage, so a huge wrong file
  or an endless stream is refused at once. One that's only cut short is read to its end.
- A tone that no pixel has still gets its layer, which is all white.
- The folder is made if it's missing. A run writes its files under hidden names, such as
  `.flat.ppm.unfinished`. Once they're all on the disk, it removes `flat.ppm` and `tone-1.pbm` to
  `tone-8.pbm` and renames its own, and it leaves other files alone. So the disk needs room for both
  runs' files. `flat.ppm` comes last, so if it's missing, the run didn't finish.
- If one of those names is a link, the link is replaced, and what it leads to is left alone.
- If the folder is moved or removed before a run's files are all written, the run fails with exit
  code 3, and an earlier run's files stay. Another folder that has taken its name is left alone.
- A run that's killed may leave hidden files, and the next run into that folder removes them.
- If the photo is one of those files, hidden or not, the run is refused with exit code 2. That can't
  be seen if the photo comes through a pipe, but it can if standard input is the file itself.
- If a raw PPM changes while it's being read, the run is refused with exit code 2, and an earlier
  run's files stay. That goes by its size and time, so it can miss a write through a memory mapping.
- A run waits to start smoothing until another into the same folder has ended.
