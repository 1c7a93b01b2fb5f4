// These tests run the real main on a simulated machine. Those on one subject are in runs/.
import server/scenarios { CommandResult, read_file, read_file_bytes, run_command, write_file }
import ./drawings { draw, roof, with_grain }
import ./picture { color_at }
import ./plain_lattice { plain_smooth }
import ./plain_stretch { plain_stretched }
import ./runs {
  as_ppm, damage_refusal, exists, expect_one_run, files_in, flatten, layer_bytes, saved_flat,
  saved_tones, solid, too_few_pixels, with_samples,
}

// Runs the scene on a machine that has the command and these files.
pub fn with_files(files: [(Str, [u8])], scene: fn()) {
  scenarios.run(main, autostart: false, files: files, scene)
}

test "a solid picture comes back unchanged, from a file or standard input" with scenarios {
  with_samples(() => {
    expect run_command("solid.ppm out") == CommandResult {}
    expect read_file("out/flat.ppm") == solid
    expect run_command("- piped/out", input: solid) == CommandResult {}
    expect read_file("piped/out/flat.ppm") == solid
  })
}

test "each kind of failure has its exit code" with scenarios {
  with_samples(() => {
    expect run_command("- out", input: "P6 2 2 255 abc") == damage_refusal(too_few_pixels)

    expect run_command("x out")
      == CommandResult { exit_code: 2, stderr: "flatten: \"x\": no such file or folder\n" }
    expect run_command("solid.ppm").exit_code == 2
    expect run_command("- solid.ppm", input: solid).exit_code == 3
    expect read_file("out/flat.ppm") is none
  })
}

test "a pixel's layer goes by its smoothed brightness" with scenarios {
  with_samples(() => {
    expect run_command("halves.pgm out") == CommandResult {}
    expect layer_bytes("out") == [0xf0, 0, 0, 0x0f]

    // This is too low a tolerance to blend the 66 with its neighbors.
    expect run_command("halves.pgm out --tolerance 1") == CommandResult {}
    expect layer_bytes("out") == [0xb0, 0x40, 0, 0x0f]
  })
}

test "each option reaches the lattice, and has its default otherwise" with scenarios {
  (options, radius, tolerance, passes) = each(
    ("", 3, 20, 3),
    ("--radius 7", 7, 20, 3),
    ("--tolerance 9", 3, 9, 3),
    ("--passes 1", 3, 20, 1),
    ("--passes 4", 3, 20, 4),
    ("-r 1 -t 45 -p 2", 1, 45, 2),
  )
  photo = with_grain(roof(7, 40), 30)
  expected = plain_smooth(photo, radius, tolerance, passes)

  // Otherwise this would pass even if the option were ignored.
  expect options.is_empty() or expected != plain_smooth(photo, 3, 20, 3)

  with_samples(() => {
    flatten(photo, options)
    expect read_file_bytes("out/flat.ppm") == as_ppm(expected)
  })
}

test "a long photo gets a larger radius by default, whichever way up it is" with scenarios {
  (width, height) = each((600, 1), (1, 600))
  photo = with_grain(draw(width, height, (_, _) => [120, 120, 120]), 20)
  expected = plain_smooth(photo, 4, 20)
  expect expected != plain_smooth(photo, 3, 20)

  with_samples(() => {
    flatten(photo, "-p 1")
    expect read_file_bytes("out/flat.ppm") == as_ppm(expected)
  })
}

// The check on solid colors mustn't refuse rows that a later color has reached.
test "a photo may be of one color for many bands, and then of another" with scenarios {
  edge = each(47, 48, 49, 60)
  photo = draw(2, 64, (_, y) => if y < edge { [100, 100, 100] } else { [110, 120, 100] })
  with_samples(() => {
    flatten(photo, "")
    expect read_file_bytes("out/flat.ppm") == as_ppm(plain_smooth(photo, 3, 20, 3))
  })
}

test "over several bands, the saved masks go by the saved picture's brightness" with scenarios {
  (width, height, count) = (each(5, 67), 60, each(2, 5))
  photo = with_grain(draw(width, height, (x, y) => [u8(4 * y), u8(4 * y), u8(3 * x)]), 20)
  with_samples(() => {
    flatten(photo, "-p 1 -l {count}")
    flat = saved_flat(photo).samples
    var shades = List<(Int, Int)>()
    for pixel, tone in saved_tones(width, height, count) {
      [red, green, blue] = color_at(flat, pixel)
      level = (299 * Int(red) + 587 * Int(green) + 114 * Int(blue) + 500) / 1000
      expect 256 * tone - 64 <= level * count + count and level * count < 256 * tone + 256 + 64
      shades.push((level, tone))
    }

    shades.sort()
    shades.dedup()
    expect shades.map(shade => shade.1).is_sorted()
    expect shades.size == Set.of(shades.map(shade => shade.0)).size
  })
}

// The wall's two shades lie on both sides of an even cut, and the other bands are all black.
test "a wall stays in one layer, whichever band it's in" with scenarios {
  top = each(0, 40, 98)
  photo = draw(1, 100, (_, y) => [u8(if top <= y < top + 2 { 126 + 3 * (y - top) } else { 0 }); 3])
  with_samples(() => {
    flatten(photo, "-r 1 -t 1 -p 1 -l 2")
    expect read_file_bytes("out/flat.ppm") == as_ppm(photo)

    found = saved_tones(1, 100, 2)
    expect found[top] == found[top + 1]
  })
}

test "an option that's out of range is refused" with scenarios {
  option = each("-r 0", "-r 1001", "-t 0", "-t 256", "-p 0", "-l 1", "-l 9")
  with_samples(() => { expect run_command("solid.ppm out {option}").exit_code == 2 })
}

test "the default radius follows the longer side" {
  for (width, height, radius) in [(1, 1, 3), (1200, 2, 8), (2, 6000, 40), (65_535, 1, 436)] {
    expect default_radius(width, height) == radius
  }
}

test "the shortest stroke and the pen follow the longer side by default" {
  for (side, shortest, pen) in [
    (1, 4, 1),
    (374, 4, 1),
    (375, 5, 1),
    (2999, 39, 1),
    (3000, 40, 2),
    (65_535, 873, 43),
  ] {
    (width, height) = each((side, 1), (1, side))
    expect default_shortest(width, height) == shortest and default_pen(width, height) == pen
  }
}

// A text photo that's one row of grays, each of which is repeated some number of times.
fn gray_row(runs: [(Int, Int)]) -> Text {
  grays = runs.map(((gray, count)) => "{gray} ".repeat(count)).join("")
  "P2 {runs.sum(run => run.1)} 1 255\n{grays.trim()}\n"
}

test "a stretch takes the low point to black and the high point to white" with scenarios {
  (photo, stretched) = each(
    ("P2 8 1 255\n20 20 20 20 60 60 60 60\n", gray_row([(0, 4), (255, 4)])),
    ("P2 3 1 255\n10 22 34\n", "P2 3 1 255 0 128 255"),
    (gray_row([(100, 4), (124, 4)]), gray_row([(0, 4), (255, 4)])),
    ("P6 2 1 255\nAKUsi_", "P3 2 1 255 0 51 102 255 204 153"),
    (gray_row([(0, 1), (40, 99), (80, 99), (255, 1)]), gray_row([(0, 100), (255, 100)])),
  )
  with_files([("photo", photo)], () => {
    expect run_command("photo out --stretch") == CommandResult {}
    expect read_file_bytes("out/flat.ppm") == as_ppm(netpbm.decode(copy stretched.bytes))
  })
}

test "a stretch changes nothing if the points are black and white" with scenarios {
  photo = gray_row([(0, 1), (40, 99), (80, 98), (255, 1)])
  with_files([("photo", photo)], () => {
    expect run_command("photo out --stretch") == CommandResult {}
    expect run_command("photo plain") == CommandResult {}
    expect files_in("out") == files_in("plain")
  })
}

fn low_contrast_notice() -> CommandResult {
  CommandResult {
    stderr: "flatten: the photo has too little contrast to stretch, so it wasn't stretched\n",
  }
}

test "a photo whose points are less than 24 apart isn't stretched, and the run says so"
    with scenarios {
  (photo, options) = each(
    ("P2 8 1 255\n200 201 201 200 201 200 200 201\n", " --lines --shortest 1"),
    (gray_row([(100, 4), (123, 4)]), ""),
    ("P2 3 1 255\n10 11 12\n", ""),
    (gray_row([(90, 199), (250, 1)]), ""),
    ("P2 8 4 255\n" + "30 30 30 30 40 40 40 40 ".repeat(4).trim() + "\n", " --lines"),
  )
  with_files([("photo", photo)], () => {
    expect run_command("photo plain{options}") == CommandResult {}
    named = run_command("photo named --stretch{options}")
    piped = run_command("- piped --stretch{options}", input: photo)
    expect files_in("named") == files_in("plain") and files_in("piped") == files_in("plain")
    expect named == low_contrast_notice() and piped == low_contrast_notice()
  })
}

test "a run that fails doesn't say that it left the photo unstretched" with scenarios {
  with_samples(() => {
    expect run_command("solid.ppm out --stretch") == low_contrast_notice()
    run = simulate(() => run_command("solid.ppm out -l 2 -p 1 --stretch"))
    expect if run.exit_code == 0 {
      run == low_contrast_notice()
    } else {
      not run.stderr.contains("contrast")
    }
  })
}

test "a solid color comes back unchanged from a stretch" (color: [u8; 3]) with scenarios {
  photo = draw(3, 2, (_, _) => color)
  with_samples(() => {
    write_file("photo.ppm", as_ppm(photo))
    expect run_command("photo.ppm out -p 1 --stretch") == low_contrast_notice()
    expect read_file_bytes("out/flat.ppm") == as_ppm(photo)
  })
}

test "a stretch brings out an outline that's too faint for a line" with scenarios {
  photo = "P2 8 4 255\n" + "30 30 30 42 42 42 54 54 ".repeat(4).trim() + "\n"
  (option, row) = each(("--stretch ", 0x24), ("", 0))
  with_samples(() => {
    expect run_command("- out {option}--lines", input: photo) == CommandResult {}
    expect read_file_bytes("out/lines.pbm") == concat(["P4\n8 4\n", [u8(row); 4]])
  })
}

test "a damaged photo is refused before it's stretched" with scenarios {
  with_files([("photo", "P6 2 1 255\nAKUsi")], () => {
    expect run_command("photo out --stretch") == damage_refusal(too_few_pixels)

    expect not exists("out")
  })
}

// The first bands are of one color, which the check on solid colors has to see as it's stretched.
test "every file is that of the photo as the plain version stretches it" with scenarios {
  options = each("", "-r 5 -t 35 -p 2 -l 3 --lines")
  grainy = with_grain(roof(9, 30), 20)
  photo = draw(9, 130, (x, y) => if y < 100 { [120; 3] } else { color_at(grainy.row(y - 100), x) })
  with_samples(() => {
    flatten(plain_stretched(photo), options)
    expected = files_in("out")
    flatten(photo, "--stretch {options}")
    expect files_in("out") == expected

    // Otherwise this would pass even if the option were ignored, or were always on.
    flatten(photo, options)
    expect files_in("out") != expected
  })
}

fn as_text(samples: [u8]) -> Text { samples.map(sample => "{sample}").join(" ") }

// Of 67 gray pixels, one sample is set aside at each end, which is a third of a pixel.
test "a photo is stretched alike whether it's raw or text, gray or color, named or piped"
    with scenarios {
  grays = List.filled_by(67, i => u8(40 + i * 29 % 67))
  photo = draw(1, 67, (_, y) => [grays[y]; 3])
  file = each(
    "P2 1 67 255 {as_text(grays)}",
    "P3 1 67 255 {as_text(photo.samples)}",
    "P5 1 67 255 {grays.utf8_lossy()}",
    "P6 1 67 255 {photo.samples.utf8_lossy()}",
  )
  with_files([("photo", file)], () => {
    flatten(plain_stretched(photo), "-p 1")
    expect run_command("photo named -p 1 --stretch") == CommandResult {}
    expect run_command("- piped -p 1 --stretch", input: file) == CommandResult {}
    expect files_in("named") == files_in("out") and files_in("piped") == files_in("out")
  })
}

test "whatever fails, a run that succeeds has stretched the photo" with scenarios {
  set_time_limit(120s)
  with_files([("photo", "P6 2 1 255\nAKUsi_")], () => {
    runs = ["photo out -l 2 -p 1 --stretch", "photo out -l 3 -p 1"].map(command => {
      expect run_command(command) == CommandResult {}
      files_in("out")
    })

    code = simulate(() => run_command("photo out -l 2 -p 1 --stretch").exit_code)
    expect_one_run(files_in("out"), runs)
    if code == 0 { expect files_in("out") == runs[0] }
  })
}
