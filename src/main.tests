// These tests run the real main on a simulated machine. Those on one subject are in runs/.
import server/scenarios { CommandResult, read_file, read_file_bytes, run_command }
import ./drawings { draw, roof, with_grain }
import ./plain_lattice { plain_smooth }
import ./runs { as_ppm, damage_refusal, exists, flatten, solid, too_few_pixels, with_samples }

// Runs the scene on a machine that has the command and these files.
pub fn with_files(files: [(Str, [u8])], scene: fn()) {
  scenarios.run(main, autostart: false, files: files, scene)
}

test "a solid picture comes back unchanged, from a file or standard input" with scenarios {
  with_samples(() => {
    expect run_command("solid.ppm out") == CommandResult {}
    expect read_file("out/flat.ppm") == solid
    expect run_command("- piped/out", input: solid) == CommandResult {}
    expect read_file("piped/out/flat.ppm") == solid
  })
}

test "each kind of failure has its exit code" with scenarios {
  with_samples(() => {
    expect run_command("- out", input: "P6 2 2 255 abc") == damage_refusal(too_few_pixels)
    expect run_command("x out")
      == CommandResult { exit_code: 2, stderr: "flatten: \"x\": no such file or folder\n" }
    expect run_command("solid.ppm").exit_code == 2
    expect run_command("- solid.ppm", input: solid).exit_code == 3
    expect read_file("out/flat.ppm") is none
  })
}

test "each option reaches the lattice, and has its default otherwise" with scenarios {
  (options, radius, tolerance, passes) = each(
    ("", 3, 20, 3),
    ("--radius 7", 7, 20, 3),
    ("--tolerance 9", 3, 9, 3),
    ("--passes 1", 3, 20, 1),
    ("--passes 4", 3, 20, 4),
    ("-r 1 -t 45 -p 2", 1, 45, 2),
  )
  photo = with_grain(roof(7, 40), 30)
  expected = plain_smooth(photo, radius, tolerance, passes)

  // Otherwise this would pass even if the option were ignored.
  expect options.is_empty() or expected != plain_smooth(photo, 3, 20, 3)

  with_samples(() => {
    flatten(photo, options)
    expect read_file_bytes("out/flat.ppm") == as_ppm(expected)
  })
}

test "a long photo gets a larger radius by default, whichever way up it is" with scenarios {
  (width, height) = each((600, 1), (1, 600))
  photo = with_grain(draw(width, height, (_, _) => [120, 120, 120]), 20)
  expected = plain_smooth(photo, 4, 20)
  expect expected != plain_smooth(photo, 3, 20)

  with_samples(() => {
    flatten(photo, "-p 1")
    expect read_file_bytes("out/flat.ppm") == as_ppm(expected)
  })
}

// The check on solid colors mustn't refuse rows that a later color has reached.
test "a photo may be of one color for many bands, and then of another" with scenarios {
  edge = each(47, 48, 49, 60)
  photo = draw(2, 64, (_, y) => if y < edge { [100, 100, 100] } else { [110, 120, 100] })
  with_samples(() => {
    flatten(photo, "")
    expect read_file_bytes("out/flat.ppm") == as_ppm(plain_smooth(photo, 3, 20, 3))
  })
}

test "an option that's out of range is refused" with scenarios {
  option = each("-r 0", "-r 1001", "-t 0", "-t 256", "-p 0", "-l 1", "-l 9")
  with_samples(() => { expect run_command("solid.ppm out {option}").exit_code == 2 })
}

test "too many layers are refused by the option's name, and no folder is made" with scenarios {
  with_files([("photo", "P2 2 1 255\n40 220\n")], () => {
    run = run_command("photo out --layers 9")
    expect run.exit_code == 2 and run.stderr.contains("layers")
    expect not exists("out")
  })
}

test "the default radius follows the longer side" {
  for (width, height, radius) in [(1, 1, 3), (1200, 2, 8), (2, 6000, 40), (65_535, 1, 436)] {
    expect default_radius(width, height) == radius
  }
}

test "the shortest stroke and the pen follow the longer side by default" {
  for (side, shortest, pen) in [
    (1, 4, 1),
    (374, 4, 1),
    (375, 5, 1),
    (2999, 39, 1),
    (3000, 40, 2),
    (65_535, 873, 43),
  ] {
    (width, height) = each((side, 1), (1, side))
    expect default_shortest(width, height) == shortest and default_pen(width, height) == pen
  }
}
