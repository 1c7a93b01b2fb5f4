#!/bin/sh
# Tries the built program on real files, pipes and links.
set -eu

# expect_failure CODE MESSAGE ARGUMENTS... runs the program, which has to exit with that code and
# have that message among its errors.
expect_failure() {
  wanted=$1 message=$2 code=0
  shift 2
  "$PROGRAM" "$@" 2> err || code=$?
  test "$code" = "$wanted"
  grep -q "$message" err
}

printf 'P6\n2 2\n255\nabcabcabcabc' > solid.ppm

"$PROGRAM" solid.ppm named
cmp solid.ppm named/flat.ppm
test "$(cd named && echo *)" = "flat.ppm tone-1.pbm tone-2.pbm tone-3.pbm tone-4.pbm"
printf 'P4\n2 2\n\300\300' | cmp - named/tone-2.pbm

"$PROGRAM" - redirected < solid.ppm
diff -r named redirected
cat solid.ppm | "$PROGRAM" - piped
diff -r named piped

expect_refusal() {
  expect_failure 2 'would replace the photo' "$@"
}

ln -s named/flat.ppm link.ppm
expect_refusal link.ppm named
expect_refusal - named < named/flat.ppm
expect_refusal - named <> named/flat.ppm
diff -r named piped

# The folder may be a link. A link in it is replaced, and what that leads to is left alone.
mkdir real
ln -s real linked
ln -s ../solid.ppm real/tone-1.pbm
"$PROGRAM" solid.ppm linked
diff -r named real
cmp solid.ppm named/flat.ppm
expect_refusal real/flat.ppm linked

# The lines and the preview are treated as the layers are.
ln -s ../solid.ppm real/lines.pbm
ln -s ../solid.ppm real/preview.pgm
"$PROGRAM" solid.ppm real --lines
cmp solid.ppm named/flat.ppm
printf 'P4\n2 2\n\0\0' | cmp - real/lines.pbm
printf 'P5\n2 2\n255\n\177\177\177\177' | cmp - real/preview.pgm
expect_refusal - real < real/preview.pgm
"$PROGRAM" solid.ppm real
diff -r named real

# A folder with an output's name changes nothing. A link to one is replaced.
mkdir real/tone-7.pbm
expect_failure 3 'real/tone-7.pbm' solid.ppm real -l 2
mv real/tone-7.pbm real/mine
diff -r -x mine named real
ln -s mine real/tone-7.pbm
ln -sf ../named real/flat.ppm
"$PROGRAM" solid.ppm real
rmdir real/mine
diff -r named real

# The photo can't be a link that leads out of the folder.
ln -s ../solid.ppm real/photo.ppm
expect_failure 2 'access is denied' real/photo.ppm real

expect_unclear() {
  expect_failure 1 "$1" unclear.ppm named
  expect_failure 1 "$1" - named < unclear.ppm
  cat unclear.ppm | expect_failure 1 "$1" - named
}

# A comment of 4,084 spaces ends at the last byte of the first 4,096.
for spaces in 1 4083 4084 4085 100000; do
  printf "P6 1 1 255#%${spaces}s\r\nab" '' > unclear.ppm
  expect_unclear 'its header ends in CR LF'
  printf "P6 1 1 255#%${spaces}s\n\nab " '' > unclear.ppm
  expect_unclear 'a second blank'
done
diff -r named piped

# These files have no blocks on the disk after their start, and are far larger than memory.
expect_damage() {
  printf "$1" > huge
  truncate -s 1T huge
  for photo in huge -; do
    expect_failure 1 "$2" "$photo" named < huge
  done
  rm huge
}

expect_damage '' "isn't a PPM or PGM picture"
expect_damage 'not a picture' "isn't a PPM or PGM picture"
expect_damage 'P6 2 ' 'its header needs'
expect_damage 'P6 70000 2 255 ' 'from 1 to 65535'
expect_damage 'P6 2 2 65535 ' 'has to be 255'
expect_damage 'P6 65535 65535 255\r\n' 'ends in CR LF'
expect_damage 'P6 900 900 255 \n' 'a second blank'
expect_damage 'P6 900 900 255 ' 'more after its last pixel'
expect_damage 'P5 900 900 255 ' 'more after its last pixel'
expect_damage 'P3 65535 65535 255 1 2 3 ' "a sample isn't a number"
expect_damage 'P2 1 1 255 7 ' 'more after its last pixel'
