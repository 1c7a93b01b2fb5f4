// What a run replaces in its folder, and what it leaves alone.
import server/scenarios { CommandResult, read_file, read_file_bytes, run_command, write_file }
import ../main { with_files }
import ../runs {
  at_each_file_operation, damage_refusal, exists, files_in, halves, layer_bytes, make_folder,
  overwrite_refusal, remove_folder, saved_tones, second_blank, solid, with_samples,
}

test "an earlier run's extra layers are removed, and other files are kept" with scenarios {
  with_samples(() => {
    expect run_command("halves.pgm . --layers 8") == CommandResult {}
    expect layer_bytes(".") == [0, 0xf0, 0, 0, 0, 0, 0x0f, 0]
    expect run_command("halves.pgm . --layers 2") == CommandResult {}
    expect layer_bytes(".") == [0xf0, 0x0f]
    expect read_file("solid.ppm") == solid and read_file("halves.pgm") == halves
  })
}

test "an earlier run's lines and preview are removed" with scenarios {
  with_files([], () => {
    write_file("out/lines.pbm", "P4")
    write_file("out/preview.pgm", "P5")
    expect run_command("- out -l 2", input: solid) == CommandResult {}
    expect files_in("out").map(file => file.name) == ["flat.ppm", "tone-1.pbm", "tone-2.pbm"]
  })
}

test "what a killed run left unfinished is removed" with scenarios {
  names = ["flat.ppm", "tone-8.pbm", "lines.pbm", "preview.pgm"]
  drafts = names.map(name => "out/.{name}.unfinished")
  with_files([], () => {
    for draft in drafts { write_file(draft, "P") }

    expect run_command("- out", input: solid) == CommandResult {}
    expect drafts.all(draft => read_file(draft) is none)
  })
}

test "the photo is never replaced or removed" with scenarios {
  name = each(
    "out/flat.ppm",
    "out/tone-1.pbm",
    "out/tone-8.pbm",
    "out/lines.pbm",
    "out/preview.pgm",
    "out/.flat.ppm.unfinished",
    "out/.lines.pbm.unfinished",
    "out/.preview.pgm.unfinished",
  )
  with_files([(name, halves)], () => {
    expect run_command("{name} ./out") == overwrite_refusal()
    expect read_file(name) == halves
  })
}

test "a layer can't be a photo, and has gone after a run with fewer layers" with scenarios {
  photo = "P3 # scan\n2 1\n255\n0 0 0 # black\n255 255 255\n# end"
  with_files([("photo", photo)], () => {
    expect run_command("photo out --layers 8 --radius 1000 --passes 1") == CommandResult {}
    expect read_file_bytes("out/flat.ppm") == concat(["P6\n2 1\n255\n", [0, 0, 0, 255, 255, 255]])
    expect saved_tones(2, 1, 8) == [0, 7]
    expect run_command("out/tone-8.pbm other") == damage_refusal("it isn't a PPM or PGM picture")

    expect run_command("photo out -l 2") == CommandResult {}
    expect files_in("out").map(file => file.name) == ["flat.ppm", "tone-1.pbm", "tone-2.pbm"]
    run = run_command("out/tone-8.pbm other")
    expect run.exit_code == 2 and run.stderr.contains("tone-8.pbm")
    expect not exists("other")
  })
}

test "a file that has the folder's name is left alone" with scenarios {
  with_files([("photo", "P2 2 1 255\n40 220\n"), ("out", "mine\n")], () => {
    run = run_command("photo out")
    expect run.exit_code == 3 and run.stderr.contains("out")
    expect read_file("out") == "mine\n"
  })
}

fn in_the_way_refusal(name: Str) -> CommandResult {
  CommandResult { exit_code: 3, stderr: "flatten: \"out/{name}\": it's a folder\n" }
}

test "a folder in the way costs no earlier file" with scenarios {
  earlier = "P6\n1 1\n255\nzAz"
  with_files([("photo", "P2 2 1 255\n40 220\n")], () => {
    write_file("out/flat.ppm", earlier)
    write_file("out/tone-7.pbm/mine.txt", "mine\n")
    run = run_command("photo out")
    expect read_file("out/flat.ppm") == earlier and read_file("out/tone-7.pbm/mine.txt") == "mine\n"
    expect run == in_the_way_refusal("tone-7.pbm")
    expect run_command("out/flat.ppm other") == CommandResult {}
  })
}

test "a folder with any output's name, even an empty one, is named and changes nothing"
    with scenarios {
  names = List.filled_by(8, i => "tone-{i + 1}.pbm") + ["flat.ppm", "lines.pbm", "preview.pgm"]
  (name, is_empty) = (each(names), each(true, false))
  with_samples(() => {
    for other in names.filter(other => other != name) { write_file("out/{other}", other) }
    make_folder("out/{name}")
    if not is_empty { write_file("out/{name}/mine.txt", "mine") }

    earlier = files_in("out")
    for options in ["", " -l 8 --lines --stretch"] {
      expect run_command("solid.ppm out{options}") == in_the_way_refusal(name)
      expect files_in("out") == earlier
    }
  })
}

test "a folder that's made while a run writes its files costs no earlier file" with scenarios {
  set_time_limit(120s)
  with_samples(() => {
    expect run_command("halves.pgm out -l 3 -p 1 --lines") == CommandResult {}
    earlier = files_in("out")
    unpaused = at_each_file_operation(
      "solid.ppm out -l 2 -p 1",
      prepare: () => {},
      interrupt: () => {
        write_file("out/tone-7.pbm/mine.txt", "mine")
        read_file("out/.tone-2.pbm.unfinished") is not none
      },
      check: (run, has_last_draft) => {
        expect run == in_the_way_refusal("tone-7.pbm")
        expect read_file("out/tone-7.pbm/mine.txt") == "mine"
        remove_folder("out/tone-7.pbm")
        expect files_in("out") == earlier
        if has_last_draft { :stop } else { :go_on }
      },
    )

    // A run has that draft at some point.
    expect unpaused is none
  })
}

test "a photo that's damaged, or would be replaced, is refused for that and not for a folder"
    with scenarios {
  with_files([("out/tone-8.pbm", halves)], () => {
    make_folder("out/flat.ppm")
    expect run_command("- out", input: "P5 2 1 255\n\nAz") == damage_refusal(second_blank)
    expect run_command("out/tone-8.pbm out") == overwrite_refusal()
  })
}
