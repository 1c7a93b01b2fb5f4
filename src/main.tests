// These tests run the real main on a simulated machine.
import server/scenarios { CommandResult, read_file, run_command }

const solid = "P6\n2 2\n255\nabcabcabcabc"

fn with_tool(scene: fn()) {
  scenarios.run(main, autostart: false, files: [("solid.ppm", solid)], scene)
}

test "a solid picture comes back unchanged, from a file or standard input" with scenarios {
  with_tool(() => {
    expect run_command("solid.ppm out") == CommandResult {}
    expect read_file("out/flat.ppm") == solid
    expect run_command("- piped/out", input: solid) == CommandResult {}
    expect read_file("piped/out/flat.ppm") == solid
  })
}

test "each kind of failure has its exit code" with scenarios {
  with_tool(() => {
    expect run_command("- out", input: "P6 2 2 255 abc") == CommandResult {
      exit_code: 1,
      stderr: "flatten: can't use the photo: it has fewer pixels than its header says\n",
    }

    expect run_command("x out")
      == CommandResult { exit_code: 2, stderr: "flatten: \"x\": no such file or folder\n" }
    expect run_command("solid.ppm").exit_code == 2
    expect run_command("- solid.ppm", input: solid).exit_code == 3
    expect read_file("out/flat.ppm") is none
  })
}
