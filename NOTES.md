# Notes

## Rules that must always hold
1. A picture of one solid color comes back unchanged, even with `--stretch`, and has no lines.
2. Every pixel is in exactly one tone layer, chosen by its smoothed brightness.
3. The lattice stores only the corners that pixels touch, and none of them twice. A core's cache of
   its pixels' shares doesn't count.
4. Fine texture is smoothed away, but a strong edge stays sharp and stays where it was.
5. A damaged photo is refused with a reason, and never crashes the command. That includes any raw
   one whose header ends in CR LF, or that has a second blank and bytes to spare. Neither that
   refusal nor one for a folder in the way ever costs me an earlier file.
6. My photograph is never overwritten.
7. I never get the files of two runs mixed together. Even after a crash, the lines and preview in a
   folder belong to the layers beside them, and are never there without all of those.
8. Lines are drawn from the smoothed picture, and never change it or a layer. A stroke is drawn
   whole or not at all, and there's no ink but the kept strokes'.
9. Stretching never turns the darker of two samples into the lighter.
10. A photo is stretched alike whether it's raw or text, named or piped, and never if its points are
    less than 24 apart.

The owner accepts the exceptions to 5 and 6 that README.md lists under Limits. With `--stretch`,
rule 4 is about the stretched photo, whose grain is stronger and whose extremes are cut off. Nor
does it cover a soft edge, which may become a stripe with a line on each side.

## Other rules
**The photo**
- A raw header ends in CR LF if the one blank that ends it is a CR and the next byte is an LF, even
  if that CR ends a comment straight after the 255. That's the reason that's given however many
  bytes follow, unless the header is wrong in another way too.
- Anything after the last pixel is refused, including a second picture. Whitespace is allowed
  there, unless a raw picture's first sample is a blank. Then the reason is the second blank,
  whatever the spare bytes are. A text picture may have comments there, and needn't end in
  whitespace.
- A damaged photo is read at most about four times as far as its first damage, so a huge wrong file
  or an endless stream is refused at once. One that's only cut short is read to its end.
- With `--stretch`, a raw PPM that's read as it's needed is read twice, and a change between the two
  readings is refused as one during either is.

**The pictures**
- The smoothed picture is always a raw color PPM, even if the photo was gray or text. The header's
  comments aren't kept.
- Colors are compared and averaged as they're stored, with no gamma.
- A tone that no pixel has still gets its layer, which is all white.
- A stroke's length is measured before the pen widens it. Two strokes whose ink runs together are
  still two.
- `--edge`, `--shortest` or `--pen` without `--lines` is refused even if it has its default value.
  If its value is out of range as well, that's the reason that's given.

**The folder**
- A run writes its files under hidden names, such as `.flat.ppm.unfinished`, and keeps the earlier
  files until its own are all on the disk. So the disk needs room for both runs' files.
- A run that's killed may leave hidden files, and the next run that writes into that folder removes
  them. So a photo that has one of the hidden names is refused too, with exit code 2.
- A run first looks for a folder in the way before it smooths. If there are several, it names one.
- If an output's name is a link, the link is replaced, and what it leads to is left alone.
- If the folder is moved or removed before a run's files are all written, the run fails with exit
  code 3, and an earlier run's files stay. Another folder that has taken its name is left alone.
