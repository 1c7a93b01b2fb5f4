// Which photos the command reads, and how it refuses the others.
import server/scenarios {
  CommandResult, read_file, read_file_bytes, run_command, start_command, write_file,
}
import ../drawings { SmallSide }
import ../main { with_files }
import ../netpbm
import ../runs {
  at_each_file_operation, cr_lf, damage_refusal, exists, files_in, second_blank, solid,
  with_samples,
}

test "a raw photo of several bands gives the same from a file as from a pipe" with scenarios {
  photo = "P6 2 150 255 " + "abcabdbbcacc".repeat(75) + each("", "\n")
  with_files([("tall.ppm", photo)], () => {
    expect run_command("tall.ppm named") == CommandResult {}
    expect run_command("- piped", input: photo) == CommandResult {}
    for name in ["flat.ppm", "tone-2.pbm"] {
      expect read_file_bytes("named/{name}") is some(named)
        and read_file_bytes("piped/{name}") == named
    }
  })
}

test "a damaged file leaves an earlier run's files alone" with scenarios {
  with_files([("short.ppm", "P6 2 2 255 abc"), ("out/flat.ppm", solid)], () => {
    expect run_command("short.ppm out").exit_code == 1
    expect read_file("out/flat.ppm") == solid
  })
}

test "a damaged photo is refused with its reason, and no folder is made" with scenarios {
  (photo, reason) = each(
    ("P6\r\n2 1\r\n255\r\nzA zA ", cr_lf),
    ("P5\r\n2 1\r\n255\r\nAz", cr_lf),
    ("P6\n1 1\n255\r\nAz", cr_lf),
    ("P5 2 1 255# scan\r\nA\n", cr_lf),
    ("P6 2 1 255 \nzA zA ", second_blank),
    ("P5 2 1 255\n\nAz", second_blank),
    ("P2 2 1 255\n40 256\n", "a sample isn't a number from 0 to 255"),
    ("P5 1 1 255\nAP5 1 1 255\nB", "there's more after its last pixel"),
  )
  with_files([("photo", photo)], () => {
    expect run_command("photo out") == damage_refusal(reason)
    expect run_command("photo out -t 1") == damage_refusal(reason)
    expect run_command("- out", input: photo) == damage_refusal(reason)
    expect not exists("out")
  })
}

// The reader looks at the first 4,096 bytes, and then at four times as many.
test "CR LF or a second blank is noticed wherever the header ends, and earlier files stay"
    with scenarios {
  (magic, cut) = (each("P5 3", "P6 1"), each(4096, 16_384))
  (ending, reason) = each(
    ("\r\n", cr_lf),
    ("\r\nab", cr_lf),
    ("\r\nabc", cr_lf),
    ("\r\nabcd", cr_lf),
    ("\n\nab ", second_blank),
    ("\n\nabc", second_blank),
  )
  with_samples(() => {
    expect run_command("solid.ppm out -p 1") == CommandResult {}
    earlier = files_in("out")
    for end in cut - 5..=cut + 1 {
      photo = "{magic} 1 255#".pad_end(end) + ending
      write_file("photo", photo)
      expect run_command("photo out") == damage_refusal(reason)
      expect run_command("- out", input: photo) == damage_refusal(reason)
    }

    expect files_in("out") == earlier
  })
}

// The spaces that it's padded with are the second one's blanks.
test "a stream with CR LF or a second blank is refused without waiting for its end" with scenarios {
  (header, reason) = each(("65535 65535 255\r\n", cr_lf), ("2 1 255", second_blank))
  with_files([], () => {
    run = start_command("- out")
    run.type_bytes("P{each(5, 6)} {header}".pad_end(4096))
    expect run.wait_for_exit(1m) == 1
    expect run.stderr() == damage_refusal(reason).stderr
  })
}

test "a header that's wrong in another way too is refused for that" with scenarios {
  photo = each("P5\r\n1 1\r\n65535\r\nAz", "P5 1 1 65535 \nAz")
  with_files([("photo", photo)], () => {
    reason = "its maximum value has to be 255, which is 8 bits for each sample"
    expect run_command("photo out") == damage_refusal(reason)
  })
}

test "a photo with CR LF anywhere else gives the same files as one without" with scenarios {
  (photo, plain) = each(
    ("P6\r\n2 1\r\n255\rz\r\nz\r\n", "P3 2 1 255 122 13 10 122 13 10"),
    ("P5 2 1 255\n\r\n", "P2 2 1 255 13 10"),
    ("P2\r\n2 1\r\n255\r\n200 20", "P2 2 1 255 200 20"),
  )
  with_files([("photo", photo)], () => {
    expect run_command("photo out") == CommandResult {}
    expect run_command("- plain", input: plain) == CommandResult {}
    expect files_in("out") == files_in("plain")
  })
}

test "a first sample may look like a blank, if the photo ends at its last pixel" with scenarios {
  with_files([("photo", "P5 2 1 255\n z")], () => {
    expect run_command("photo out -t 1") == CommandResult {}
    expect read_file("out/flat.ppm") == "P6\n2 1\n255\n   zzz"
  })
}

// A sound photo with no comments, in the format that has this number.
fn gray_photo(format: Int, width: Int, height: Int) -> List<u8> {
  sample = if format is 2 | 3 { "200 " } else { "a" }
  count = width * height * (if format is 3 | 6 { 3 } else { 1 })
  "P{format} {width} {height} 255\n{sample.repeat(count)}".into_bytes()
}

test "wherever a stream goes wrong, it's refused without waiting for its end" (
  height: SmallSide,
  cut: u16,
  filler: List<u8>,
) with scenarios {
  photo = gray_photo(each(2, 3, 5, 6), 100, height)
  junk = concat(["x", filler])
  var input = copy photo[..Int(cut) % (photo.size + 1)]
  while input.size < 4 * photo.size + 4096 + 4 * junk.size { input.extend(junk) }

  _ = netpbm.decode(copy input) catch problem {
    with_files([], () => {
      run = start_command("- out")
      run.type_bytes(input)
      expect run.wait_for_exit(1m) == 1
      expect run.stderr() == "flatten: can't use the photo: {problem.message}\n"
    })

    return
  }

  panic("the junk damages it")
}

// `flats` are the pictures that a run may give, if the change comes before or after its reading.
fn check_rewritten_photo(before: Str, after: Str, options: Str, flats: [List<u8>]) {
  with_files([], () => {
    var refusals = 0
    _ = at_each_file_operation(
      "photo.ppm out -r 1 -p 1 -l 2 {options}".trim(),
      prepare: () => {
        write_file("photo.ppm", before)
        write_file("out/flat.ppm", solid)
      },
      interrupt: () => write_file("photo.ppm", after),
      check: (run, _) => {
        if run.exit_code == 0 {
          expect read_file_bytes("out/flat.ppm") is some(flat) and flats.has(flat)
        } else {
          expect run.exit_code == 2 and run.stderr.contains("changed")
          expect read_file("out/flat.ppm") == solid
          refusals += 1
        }

        expect read_file("out/.flat.ppm.unfinished") is none
        :go_on
      },
    )

    expect refusals > 0
  })
}

test "a photo that's rewritten during a run is refused, and nothing is left of that run"
    with scenarios {
  set_time_limit(120s)
  (before, after) = ("P6\n1 20\n255\n" + "abc".repeat(20), "P6\n1 20\n255\n" + "xyz".repeat(20))
  check_rewritten_photo(before, after, "", [copy before.bytes, copy after.bytes])
}

// One photo's points would give the other's pixels a different gray.
test "a photo that's rewritten during a run is never stretched by the other's points"
    with scenarios {
  set_time_limit(120s)
  stretched = concat(["P6\n1 2\n255\n", [0, 0, 0, 255, 255, 255]])
  check_rewritten_photo("P6\n1 2\n255\nAAAccc", "P6\n1 2\n255\nBBBddd", "--stretch", [stretched])
}
