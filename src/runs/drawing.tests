// The lines and the preview that --lines writes.
import server/scenarios { CommandResult, read_file_bytes, run_command }
import ../drawings { draw, roof, with_grain }
import ../main { with_files }
import ../plain_lines { plain_lines }
import ../runs {
  exists, files_in, flatten, is_black, overwrite_refusal, saved_bits, saved_flat, saved_tones,
  with_samples,
}

// A dark wall, and a light one with a speck on it.
const walls = """
  P2 8 5 255
  40 40 40 220 220 220 220 220
  40 40 40 220 220 220 220 220
  40 40 40 220 220 220 40 220
  40 40 40 220 220 220 220 220
  40 40 40 220 220 220 220 220
  """

test "an outline is drawn on its darker side, and a speck isn't" with scenarios {
  with_files([("photo", walls)], () => {
    expect run_command("photo out --lines") == CommandResult {}
    expect read_file_bytes("out/lines.pbm") == concat(["P4\n8 5\n", [0x20; 5]])

    row: List<u8> = [64, 64, 0, 255, 255, 255, 255, 255]
    with_speck: List<u8> = [64, 64, 0, 255, 255, 255, 64, 255]
    expect read_file_bytes("out/preview.pgm")
      == concat(["P5\n8 5\n255\n", row, row, with_speck, row, row])
  })
}

test "a speck can be kept, and the pen widened" with scenarios {
  with_files([("photo", walls)], () => {
    expect run_command("photo out --lines --shortest 1 --pen 2") == CommandResult {}
    expect read_file_bytes("out/lines.pbm") == concat(["P4\n8 5\n", [0x30, 0x30, 0x33, 0x33, 0x30]])
  })
}

// The low tolerance leaves this ramp as it is. One that's smoothed into a stripe has two peaks, and
// gets two lines, as README.md says and test/large.py checks.
test "a ramp whose steps come to just one peak gets one line" with scenarios {
  with_files([("photo", "P2 6 1 255\n10 10 40 100 160 190\n")], () => {
    expect run_command("photo out -t 1 --lines --edge 60 --shortest 1") == CommandResult {}
    expect read_file_bytes("out/lines.pbm") == concat(["P4\n6 1\n", [0x20]])
  })
}

test "a solid color has no lines" (color: [u8; 3]) with scenarios {
  with_samples(() => {
    flatten(draw(3, 2, (_, _) => color), "-p 1 --lines --edge 1 --shortest 1 --pen 64")
    expect read_file_bytes("out/lines.pbm") == concat(["P4\n3 2\n", [0, 0]])
  })
}

test "an option of the lines is refused out of range or without --lines, and no folder is made"
    with scenarios {
  (options, named) = each(
    ("--edge 20", "--lines"),
    ("--shortest 4", "--lines"),
    ("--pen 2", "--lines"),
    ("--lines --edge 0", "--edge"),
    ("--lines --edge 256", "--edge"),
    ("--lines --shortest 0", "--shortest"),
    ("--lines --shortest 65536", "--shortest"),
    ("--lines --pen 0", "--pen"),
    ("--lines --pen 65", "--pen"),
  )
  with_files([("photo", walls)], () => {
    run = run_command("photo out {options}")
    expect run.exit_code == 2 and run.stderr.contains(named)
    expect not exists("out")
  })
}

// The picture is read back in three bands, and the grain puts marks on both sides of each join.
test "the lines are the plain version's, of the smoothed picture, with each option" with scenarios {
  (options, edge, shortest, pen) = each(
    ("", 20, 4, 1),
    ("-t 45", 45, 4, 1),
    ("-t 5 --edge 50 --shortest 1", 50, 1, 1),
    ("--edge 1 --shortest 1", 1, 1, 1),
    ("--edge 35 --shortest 9 --pen 4", 35, 9, 4),
  )
  photo = with_grain(roof(11, 131), 30)
  with_samples(() => {
    flatten(photo, "-p 1 --lines {options}")
    expected = plain_lines(saved_flat(photo), edge, shortest, pen)
    expect read_file_bytes("out/lines.pbm") == expected

    // Otherwise this would pass even if the lines went by the photo, or the options were ignored.
    expect expected != plain_lines(photo, edge, shortest, pen)
    expect options.is_empty() or expected != plain_lines(saved_flat(photo), 20, 4, 1)
  })
}

test "the preview is black on the lines, and elsewhere has the gray of the pixel's layer"
    with scenarios {
  grays: List<u8> = each([64, 255], [64, 127, 191, 255], [64, 91, 118, 145, 173, 200, 227, 255])
  (width, height) = (each(8, 67), 70)
  photo =
    draw(width, height, (x, y) => [u8(if x == y % 9 { 255 - 7 * y / 2 } else { 7 * y / 2 }); 3])
  with_samples(() => {
    flatten(photo, "-p 1 -l {grays.size} --lines")
    ink = saved_bits("out/lines.pbm", width, height) else panic("the run drew lines")
    var expected = "P5\n{width} {height}\n255\n".into_bytes()
    for pixel, tone in saved_tones(width, height, grays.size) {
      is_line = is_black(ink, width, pixel % width, pixel / width)
      expected.push(if is_line { 0 } else { grays[tone] })
    }

    expect read_file_bytes("out/preview.pgm") == expected
    expect expected.has(0) and grays.all(gray => expected.has(gray))
  })
}

test "a preview can't be the photo of its own folder, and a run without lines removes it"
    with scenarios {
  with_files([("photo", walls)], () => {
    expect run_command("photo out --lines") == CommandResult {}
    earlier = files_in("out")
    expect run_command("out/preview.pgm out") == overwrite_refusal()
    expect files_in("out") == earlier

    expect run_command("photo out") == CommandResult {}
    run = run_command("out/preview.pgm other")
    expect run.exit_code == 2 and run.stderr.contains("preview.pgm")
  })
}

test "asking for lines changes no other file" with scenarios {
  photo = with_grain(roof(9, 70), 30)
  with_samples(() => {
    flatten(photo, "-l 3")
    without = files_in("out")
    flatten(photo, "-l 3 --lines {each("", "--edge 255 --shortest 65535", "--edge 1 --pen 64")}")
    expect files_in("out").filter(file => file.name is not "lines.pbm" | "preview.pgm") == without
  })
}
