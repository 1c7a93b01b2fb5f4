// The files of two runs are never mixed, whatever fails or happens at the same time.
import server/scenarios {
  CommandResult, check_concurrent, read_file, read_file_bytes, run_command, write_file,
}
import ../runs {
  at_each_file_operation, expect_one_run, files_in, layer_bytes, move_folder, remove_folder,
  with_samples,
}

test "two runs into one folder act as if one came after the other" with scenarios {
  set_time_limit(120s)
  with_samples(() => check_concurrent("halves.pgm out -l 3 -p 1", "solid.ppm out -l 2 -p 1"))
}

test "two runs at once never leave one's lines with the other's layers" with scenarios {
  set_time_limit(120s)
  other = each("solid.ppm out -l 2 -p 1", "solid.ppm out -l 2 -p 1 --lines")
  with_samples(() => check_concurrent("halves.pgm out -l 2 -p 1 --lines --shortest 1", other))
}

test "a run doesn't publish the picture of another, whose folder has taken its own's place"
    with scenarios {
  with_samples(() => {
    unpaused = at_each_file_operation(
      "solid.ppm out -p 1 -l 2",
      prepare: () => {},
      interrupt: () => {
        if read_file("out/.flat.ppm.unfinished") is none { return false }
        move_folder("out", "kept")
        write_file("out/.flat.ppm.unfinished", "half of another picture")
        true
      },
      check: (run, was_moved) => {
        if not was_moved { return :go_on }
        expect read_file("out/flat.ppm") is none
        expect run.exit_code == 3
        :stop
      },
    )

    // A run has a draft at some point.
    expect unpaused is none
  })
}

// Leaves an earlier run's picture in `out`, and another run's files or drafts in `other`.
fn make_two_folders(is_finished: Bool) {
  remove_folder("kept")
  remove_folder("out")
  write_file("out/flat.ppm", "earlier")
  for name in ["flat.ppm", "tone-1.pbm", "tone-3.pbm"] {
    write_file(if is_finished { "other/{name}" } else { "other/.{name}.unfinished" }, "other")
  }
}

test "whenever its folder is replaced, a run keeps to one folder" with scenarios {
  set_time_limit(120s)
  (is_kept, is_finished) = (each(true, false), each(true, false))
  command = "solid.ppm out -p 1 -l 2"
  with_samples(() => {
    expect run_command(command).exit_code == 0
    own = files_in("out")
    make_two_folders(is_finished)
    (earlier, others) = (files_in("out"), files_in("other"))
    _ = at_each_file_operation(
      command,
      prepare: () => make_two_folders(is_finished),
      interrupt: () => {
        found = files_in("out")
        if is_kept { move_folder("out", "kept") } else { remove_folder("out") }
        move_folder("other", "out")
        found
      },
      check: (run, swapped) => {
        (now, kept) = (files_in("out"), files_in("kept"))
        if now == own {
          // The run hadn't begun on the first folder.
          expect run.exit_code == 0 and swapped == earlier and (kept == earlier or not is_kept)
        } else {
          expect now == others and run.exit_code is 0 | 3
          if is_kept {
            expect kept == if run.exit_code == 0 { own } else { earlier }
          }

          // The earlier files may have been moved to keep them safe.
          is_too_late = swapped.any(file => file.name.contains("tone-2.pbm"))
          expect run.exit_code == 3 or is_too_late
        }

        :go_on
      },
    )
  })
}

test "whatever fails, the layers are from one run, and flat.ppm has all of its own" with scenarios {
  set_time_limit(120s)
  with_samples(() => {
    expect run_command("halves.pgm out -l 3 -p 1 -t 255").exit_code == 0
    (old_flat, old_layers) = (read_file_bytes("out/flat.ppm"), layer_bytes("out"))
    new_layers: List<u8> = [0xf0, 0x0f]
    expect old_layers.all(bits => not new_layers.has(bits))

    code = simulate(() => run_command("halves.pgm out -l 2 -p 1").exit_code)
    (flat, layers) = (read_file_bytes("out/flat.ppm"), layer_bytes("out"))
    expect old_layers.ends_with(layers) or new_layers.starts_with(layers)
    if flat is not none {
      expect layers == if flat == old_flat { old_layers } else { new_layers }
    }

    if code == 0 { expect flat is not none and layers == new_layers }
  })
}

// The two runs have no file alike, whichever of them draws lines.
fn two_runs() -> (Text, Text) {
  (earlier, later) = each((" --lines", " --lines"), (" --lines", ""), ("", " --lines"))
  ("solid.ppm out -l 3 -p 1{earlier}", "halves.pgm out -l 2 -p 1{later}")
}

test "at every moment of a run, the lines and preview belong to the layers beside them"
    with scenarios {
  set_time_limit(120s)
  (earlier, later) = two_runs()
  with_samples(() => {
    runs = [earlier, later].map(command => {
      expect run_command(command) == CommandResult {}
      files_in("out")
    })

    unpaused = at_each_file_operation(
      later,
      prepare: () => { expect run_command(earlier) == CommandResult {} },
      interrupt: () => files_in("out"),
      check: (run, found) => {
        expect run == CommandResult {} and files_in("out") == runs[1]
        expect_one_run(found, runs)
        :go_on
      },
    )

    expect unpaused == CommandResult {} and files_in("out") == runs[1]
  })
}

test "whatever fails, the lines and preview belong to the layers beside them" with scenarios {
  set_time_limit(120s)
  (earlier, later) = two_runs()
  with_samples(() => {
    runs = [later, earlier].map(command => {
      expect run_command(command) == CommandResult {}
      files_in("out")
    })

    code = simulate(() => run_command(later).exit_code)
    expect_one_run(files_in("out"), runs)
    if code == 0 { expect files_in("out") == runs[0] }
  })
}
