#!/bin/sh
# Tries the built program on real files, pipes and links.
set -eu

printf 'P6\n2 2\n255\nabcabcabcabc' > solid.ppm

"$PROGRAM" solid.ppm named
cmp solid.ppm named/flat.ppm
test "$(cd named && echo *)" = "flat.ppm tone-1.pbm tone-2.pbm tone-3.pbm tone-4.pbm"
printf 'P4\n2 2\n\300\300' | cmp - named/tone-2.pbm

"$PROGRAM" - redirected < solid.ppm
diff -r named redirected
cat solid.ppm | "$PROGRAM" - piped
diff -r named piped

expect_refusal() {
  code=0
  "$PROGRAM" "$@" 2> err || code=$?
  test "$code" = 2
  grep -q 'would replace the photo' err
}

ln -s named/flat.ppm link.ppm
expect_refusal link.ppm named
expect_refusal - named < named/flat.ppm
expect_refusal - named <> named/flat.ppm
diff -r named piped

# The folder may be a link. A link in it is replaced, and what that leads to is left alone.
mkdir real
ln -s real linked
ln -s ../solid.ppm real/tone-1.pbm
"$PROGRAM" solid.ppm linked
diff -r named real
cmp solid.ppm named/flat.ppm
expect_refusal real/flat.ppm linked

# This file has no blocks on the disk, and is far larger than memory.
printf 'not a picture' > video.mov
truncate -s 1T video.mov
code=0
"$PROGRAM" video.mov named 2> err || code=$?
rm video.mov
test "$code" = 1
grep -q "isn't a PPM or PGM picture" err
