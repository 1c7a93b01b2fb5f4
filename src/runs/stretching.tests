// What --stretch does to a run's files, and what it says.
import server/scenarios { CommandResult, read_file_bytes, run_command, write_file }
import ../drawings { draw, roof, with_grain }
import ../main { with_files }
import ../netpbm
import ../picture { color_at }
import ../plain_stretch { plain_stretched }
import ../runs {
  as_ppm, damage_refusal, exists, expect_one_run, files_in, flatten, too_few_pixels, with_samples,
}

// A text photo that's one row of grays, each of which is repeated some number of times.
fn gray_row(runs: [(Int, Int)]) -> Text {
  grays = runs.map(((gray, count)) => "{gray} ".repeat(count)).join("")
  "P2 {runs.sum(run => run.1)} 1 255\n{grays.trim()}\n"
}

test "a stretch takes the low point to black and the high point to white" with scenarios {
  (photo, stretched) = each(
    ("P2 8 1 255\n20 20 20 20 60 60 60 60\n", gray_row([(0, 4), (255, 4)])),
    ("P2 3 1 255\n10 22 34\n", "P2 3 1 255 0 128 255"),
    (gray_row([(100, 4), (124, 4)]), gray_row([(0, 4), (255, 4)])),
    ("P6 2 1 255\nAKUsi_", "P3 2 1 255 0 51 102 255 204 153"),
    (gray_row([(0, 1), (40, 99), (80, 99), (255, 1)]), gray_row([(0, 100), (255, 100)])),
  )
  with_files([("photo", photo)], () => {
    expect run_command("photo out --stretch") == CommandResult {}
    expect read_file_bytes("out/flat.ppm") == as_ppm(netpbm.decode(copy stretched.bytes))
  })
}

test "a stretch changes nothing if the points are black and white" with scenarios {
  photo = gray_row([(0, 1), (40, 99), (80, 98), (255, 1)])
  with_files([("photo", photo)], () => {
    expect run_command("photo out --stretch") == CommandResult {}
    expect run_command("photo plain") == CommandResult {}
    expect files_in("out") == files_in("plain")
  })
}

fn low_contrast_notice() -> CommandResult {
  CommandResult {
    stderr: "flatten: the photo has too little contrast to stretch, so it wasn't stretched\n",
  }
}

test "a photo whose points are less than 24 apart isn't stretched, and the run says so"
    with scenarios {
  (photo, options) = each(
    ("P2 8 1 255\n200 201 201 200 201 200 200 201\n", " --lines --shortest 1"),
    (gray_row([(100, 4), (123, 4)]), ""),
    ("P2 3 1 255\n10 11 12\n", ""),
    (gray_row([(90, 199), (250, 1)]), ""),
    ("P2 8 4 255\n" + "30 30 30 30 40 40 40 40 ".repeat(4).trim() + "\n", " --lines"),
  )
  with_files([("photo", photo)], () => {
    expect run_command("photo plain{options}") == CommandResult {}
    named = run_command("photo named --stretch{options}")
    piped = run_command("- piped --stretch{options}", input: photo)
    expect files_in("named") == files_in("plain") and files_in("piped") == files_in("plain")
    expect named == low_contrast_notice() and piped == low_contrast_notice()
  })
}

test "a run that fails doesn't say that it left the photo unstretched" with scenarios {
  with_samples(() => {
    expect run_command("solid.ppm out --stretch") == low_contrast_notice()
    run = simulate(() => run_command("solid.ppm out -l 2 -p 1 --stretch"))
    expect if run.exit_code == 0 {
      run == low_contrast_notice()
    } else {
      not run.stderr.contains("contrast")
    }
  })
}

test "a solid color comes back unchanged from a stretch" (color: [u8; 3]) with scenarios {
  photo = draw(3, 2, (_, _) => color)
  with_samples(() => {
    write_file("photo.ppm", as_ppm(photo))
    expect run_command("photo.ppm out -p 1 --stretch") == low_contrast_notice()
    expect read_file_bytes("out/flat.ppm") == as_ppm(photo)
  })
}

test "a stretch brings out an outline that's too faint for a line" with scenarios {
  photo = "P2 8 4 255\n" + "30 30 30 42 42 42 54 54 ".repeat(4).trim() + "\n"
  (option, row) = each(("--stretch ", 0x24), ("", 0))
  with_samples(() => {
    expect run_command("- out {option}--lines", input: photo) == CommandResult {}
    expect read_file_bytes("out/lines.pbm") == concat(["P4\n8 4\n", [u8(row); 4]])
  })
}

test "a damaged photo is refused before it's stretched" with scenarios {
  with_files([("photo", "P6 2 1 255\nAKUsi")], () => {
    expect run_command("photo out --stretch") == damage_refusal(too_few_pixels)

    expect not exists("out")
  })
}

// The first bands are of one color, which the check on solid colors has to see as it's stretched.
test "every file is that of the photo as the plain version stretches it" with scenarios {
  options = each("", "-r 5 -t 35 -p 2 -l 3 --lines")
  grainy = with_grain(roof(9, 30), 20)
  photo = draw(9, 130, (x, y) => if y < 100 { [120; 3] } else { color_at(grainy.row(y - 100), x) })
  with_samples(() => {
    flatten(plain_stretched(photo), options)
    expected = files_in("out")
    flatten(photo, "--stretch {options}")
    expect files_in("out") == expected

    // Otherwise this would pass even if the option were ignored, or were always on.
    flatten(photo, options)
    expect files_in("out") != expected
  })
}

fn as_text(samples: [u8]) -> Text { samples.map(sample => "{sample}").join(" ") }

// Of 67 gray pixels, one sample is set aside at each end, which is a third of a pixel.
test "a photo is stretched alike whether it's raw or text, gray or color, named or piped"
    with scenarios {
  grays = List.filled_by(67, i => u8(40 + i * 29 % 67))
  photo = draw(1, 67, (_, y) => [grays[y]; 3])
  file = each(
    "P2 1 67 255 {as_text(grays)}",
    "P3 1 67 255 {as_text(photo.samples)}",
    "P5 1 67 255 {grays.utf8_lossy()}",
    "P6 1 67 255 {photo.samples.utf8_lossy()}",
  )
  with_files([("photo", file)], () => {
    flatten(plain_stretched(photo), "-p 1")
    expect run_command("photo named -p 1 --stretch") == CommandResult {}
    expect run_command("- piped -p 1 --stretch", input: file) == CommandResult {}
    expect files_in("named") == files_in("out") and files_in("piped") == files_in("out")
  })
}

test "whatever fails, a run that succeeds has stretched the photo" with scenarios {
  set_time_limit(120s)
  with_files([("photo", "P6 2 1 255\nAKUsi_")], () => {
    runs = ["photo out -l 2 -p 1 --stretch", "photo out -l 3 -p 1"].map(command => {
      expect run_command(command) == CommandResult {}
      files_in("out")
    })

    code = simulate(() => run_command("photo out -l 2 -p 1 --stretch").exit_code)
    expect_one_run(files_in("out"), runs)
    if code == 0 { expect files_in("out") == runs[0] }
  })
}
