# Notes

## Open questions
- **Should a raw photo be refused if a blank and then a comment follow its 255?** That comment is
  read as samples. The photo is then refused for its spare bytes, unless they're all blanks, as in
  `P6 2 1 255 #\nzA z  `, whose colors shift. Its first sample isn't a blank, so it's accepted.
- **Is it enough to look for a folder in the way just before the earlier files are removed?** One
  that another program makes during the removal can still cost those files, despite rule 15. To rule
  that out, a run would have to move them aside, and put them back if it failed.

## Rules that must always hold
1. A picture of one solid color comes back unchanged, even with `--stretch`.
2. Every pixel is in exactly one tone layer, chosen by its smoothed brightness.
3. The lattice stores only the corners that pixels touch, and none of them twice.
4. Fine texture is smoothed away, but a strong edge stays sharp and stays where it was.
5. A damaged picture is refused with a reason. It never crashes the command.
6. My photograph is never overwritten, and I never get layers of two different runs mixed together.
7. A raw photo whose header ends in CR LF is always refused, and my earlier files stay as they were.
8. A stroke is drawn whole or not at all, and there's no ink but the kept strokes'. A solid color
   has no lines.
9. Asking for lines never changes the smoothed picture or a tone layer.
10. The lines and preview in a folder always belong to the layers beside them.
11. Stretching never turns the darker of two samples into the lighter.
12. A photo is stretched alike whether it's raw or text, named or piped.
13. Without `--stretch`, no sample is stretched.
14. A photo whose points are less than 24 apart is never stretched.
15. A photo that's refused for a second blank, or a folder in the way, never costs me an earlier
    file.

The owner accepts the exceptions to 5 and 6 that README.md lists under Limits. With `--stretch`,
rule 4 is about the stretched photo, whose grain is stronger and whose extremes are cut off. Nor
does it cover a soft edge, which may become a stripe with a line on each side.

## Other rules
- The photo is 8-bit Netpbm. A 16-bit one is refused, since rounding it would change a solid color.
- The layers, four by default, divide the range from black to white evenly, except that each cut
  moves by up to a quarter of a tone to where there are fewest pixels, so a flat wall stays whole.
- There's one flat hash table for each level of the lattice, which is all its points at one height
  in the picture. A core's cache of its pixels' shares doesn't count as storing a point twice.
- The smoothed picture is always a raw color PPM, even if the photo was gray or text. The header's
  comments aren't kept.
- Colors are compared and averaged as they're stored, with no gamma. Brightness is Rec. 601's.
- A raw header ends in CR LF if the one blank that ends it is a CR and the next byte is an LF, even
  if that CR ends a comment straight after the 255. That's the reason that's given however many
  bytes follow, unless the header is wrong in another way too.
- Anything after the last pixel is refused, including a second picture. Whitespace is allowed
  there, unless a raw picture's first sample is a blank. Then the reason is the second blank,
  whatever the spare bytes are. A text picture may have comments there, and needn't end in
  whitespace.
- A damaged photo is read at most about four times as far as its first damage, so a huge wrong file
  or an endless stream is refused at once. One that's only cut short is read to its end.
- A tone that no pixel has still gets its layer, which is all white.
- A stroke's length is measured before the pen widens it. Two strokes whose ink runs together are
  still two.
- `--edge`, `--shortest` or `--pen` without `--lines` is refused even if it has its default value.
  If its value is out of range as well, that's the reason that's given.
- The folder is made if it's missing. A run writes its files under hidden names, such as
  `.flat.ppm.unfinished`. Once they're all on the disk, it removes `flat.ppm`, `lines.pbm`,
  `preview.pgm` and `tone-1.pbm` to `tone-8.pbm`, with or without `--lines`, and renames its own. It
  leaves other files alone. So the disk needs room for both runs' files. `flat.ppm` comes last, so
  if it's missing, the run didn't finish.
- The lines and preview are removed before the layers and named after them, so even after a crash
  they're never there without all their layers.
- A run looks for a folder in the way before it smooths, and again just before it removes the
  earlier files. If there are several, it names one.
- If one of those names is a link, the link is replaced, and what it leads to is left alone.
- A photo that's a link leading out of the folder is refused, so that the command needn't be allowed
  to read any file.
- If the folder is moved or removed before a run's files are all written, the run fails with exit
  code 3, and an earlier run's files stay. Another folder that has taken its name is left alone.
- A run that's killed may leave hidden files, and the next run that writes into that folder removes
  them.
- If the photo is one of those files, hidden or not, the run is refused with exit code 2. That can't
  be seen if the photo comes through a pipe, but it can if standard input is the file itself.
- A change to the photo is only noticed if it alters the file's size or time while it's being read.
  A raw PPM that's read as it's needed is then refused with exit code 2, and an earlier run's files
  stay. `--stretch` reads it once to find the points and again to smooth, and a change between the
  two counts too. A file that's held whole is read again instead, and is only refused if it keeps
  changing. A pipe or another stream isn't checked.
- So a run may miss a write that's under way when the reading begins, one through a memory mapping,
  and any other that keeps the size and time. It may then exit with 0, and give neither picture.
- A run waits to start smoothing until another into the same folder has ended.
