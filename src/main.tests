// These tests run the real main on a simulated machine.
import server/scenarios { CommandResult, check_concurrent, read_file, read_file_bytes, run_command }

const solid = "P6\n2 2\n255\nabcabcabcabc"

// A dark, grainy half and a light one. The dark half's pixels lie on both sides of 64.
const halves = "P2 8 1 255  56 66 56 58  200 204 200 204"

fn with_tool(scene: fn()) {
  scenarios.run(
    main,
    autostart: false,
    files: [("solid.ppm", solid), ("halves.pgm", halves)],
    scene,
  )
}

test "a solid picture comes back unchanged, from a file or standard input" with scenarios {
  with_tool(() => {
    expect run_command("solid.ppm out") == CommandResult {}
    expect read_file("out/flat.ppm") == solid
    expect run_command("- piped/out", input: solid) == CommandResult {}
    expect read_file("piped/out/flat.ppm") == solid
  })
}

test "each kind of failure has its exit code" with scenarios {
  with_tool(() => {
    expect run_command("- out", input: "P6 2 2 255 abc") == CommandResult {
      exit_code: 1,
      stderr: "flatten: can't use the photo: it has fewer pixels than its header says\n",
    }

    expect run_command("x out")
      == CommandResult { exit_code: 2, stderr: "flatten: \"x\": no such file or folder\n" }
    expect run_command("solid.ppm").exit_code == 2
    expect run_command("- solid.ppm", input: solid).exit_code == 3
    expect read_file("out/flat.ppm") is none
  })
}

// The pixels of each layer in the folder, for a picture that's 8 by 1.
fn layer_bits(folder: Str) -> List<u8> {
  List.filled_by(9, i => i + 1).filter_map(number => {
    file = try read_file_bytes("{folder}/tone-{number}.pbm")
    expect file.size == 8 and file.starts_with("P4\n8 1\n")
    file[7]
  })
}

test "a pixel's layer goes by its smoothed brightness" with scenarios {
  with_tool(() => {
    expect run_command("halves.pgm out") == CommandResult {}
    expect layer_bits("out") == [0xf0, 0, 0, 0x0f]

    // This is too low a tolerance to blend the 66 with its neighbors.
    expect run_command("halves.pgm out --tolerance 1") == CommandResult {}
    expect layer_bits("out") == [0xb0, 0x40, 0, 0x0f]
  })
}

test "an earlier run's extra layers are removed, and other files are kept" with scenarios {
  with_tool(() => {
    expect run_command("halves.pgm . --layers 8") == CommandResult {}
    expect layer_bits(".") == [0, 0xf0, 0, 0, 0, 0, 0x0f, 0]
    expect run_command("halves.pgm . --layers 2") == CommandResult {}
    expect layer_bits(".") == [0xf0, 0x0f]
    expect read_file("solid.ppm") == solid and read_file("halves.pgm") == halves
  })
}

test "a raw photo of several bands gives the same from a file as from a pipe" with scenarios {
  photo = "P6 2 150 255 " + "abcabdbbcacc".repeat(75) + each("", "\n")
  scenarios.run(main, autostart: false, files: [("tall.ppm", photo)], () => {
    expect run_command("tall.ppm named") == CommandResult {}
    expect run_command("- piped", input: photo) == CommandResult {}
    for name in ["flat.ppm", "tone-2.pbm"] {
      expect read_file_bytes("named/{name}") is some(named)
        and read_file_bytes("piped/{name}") == named
    }
  })
}

test "a damaged file leaves an earlier run's files alone" with scenarios {
  scenarios.run(
    main,
    autostart: false,
    files: [("short.ppm", "P6 2 2 255 abc"), ("out/flat.ppm", solid)],
    () => {
      expect run_command("short.ppm out").exit_code == 1
      expect read_file("out/flat.ppm") == solid
    },
  )
}

test "what a killed run left unfinished is removed" with scenarios {
  drafts = ["out/.flat.ppm.unfinished", "out/.tone-8.pbm.unfinished"]
  scenarios.run(main, autostart: false, files: [(drafts[0], "P6"), (drafts[1], "P4")], () => {
    expect run_command("- out", input: solid) == CommandResult {}
    expect drafts.all(draft => read_file(draft) is none)
  })
}

test "the photo is never replaced or removed" with scenarios {
  name = each("out/flat.ppm", "out/tone-1.pbm", "out/tone-8.pbm", "out/.flat.ppm.unfinished")
  scenarios.run(main, autostart: false, files: [(name, halves)], () => {
    expect run_command("{name} ./out")
      == CommandResult { exit_code: 2, stderr: "flatten: the output would replace the photo\n" }
    expect read_file(name) == halves
  })
}

test "an option that's out of range is refused" with scenarios {
  option = each("-r 0", "-r 1001", "-t 0", "-t 256", "-p 0", "-l 1", "-l 9")
  with_tool(() => { expect run_command("solid.ppm out {option}").exit_code == 2 })
}

test "two runs into one folder act as if one came after the other" with scenarios {
  set_time_limit(120s)
  with_tool(() => check_concurrent("halves.pgm out -l 3 -p 1", "solid.ppm out -l 2 -p 1"))
}

test "whatever fails, the layers are from one run, and flat.ppm has all of its own" with scenarios {
  set_time_limit(120s)
  with_tool(() => {
    expect run_command("halves.pgm out -l 3 -p 1 -t 255").exit_code == 0
    (old_flat, old_layers) = (read_file_bytes("out/flat.ppm"), layer_bits("out"))
    new_layers: List<u8> = [0xf0, 0x0f]
    expect old_layers.all(bits => not new_layers.has(bits))

    code = simulate(() => run_command("halves.pgm out -l 2 -p 1").exit_code)
    (flat, layers) = (read_file_bytes("out/flat.ppm"), layer_bits("out"))
    expect old_layers.ends_with(layers) or new_layers.starts_with(layers)
    if flat is not none {
      expect layers == if flat == old_flat { old_layers } else { new_layers }
    }

    if code == 0 { expect flat is not none and layers == new_layers }
  })
}

test "the default radius follows the longer side" {
  for (width, height, radius) in [(1, 1, 3), (1200, 2, 8), (2, 6000, 40), (65_535, 1, 436)] {
    expect default_radius(width, height) == radius
  }
}
