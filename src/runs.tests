// Helpers for the tests that run the real main on a simulated machine.
import io
import sim
import server/scenarios { CommandResult, main_host, read_file_bytes, run_command, write_file }
import ./main { with_files }
import ./picture { Picture }

pub const solid = "P6\n2 2\n255\nabcabcabcabc"

// A dark, grainy half and a light one. The dark half's pixels lie on both sides of 64.
pub const halves = "P2 8 1 255  56 66 56 58  200 204 200 204"

pub fn with_samples(scene: fn()) {
  with_files([("solid.ppm", solid), ("halves.pgm", halves)], scene)
}

pub fn as_ppm(picture: Picture) -> List<u8> {
  concat(["P6\n{picture.width} {picture.height}\n255\n", picture.samples])
}

// Runs the command on a photo that's in a file.
pub fn flatten(photo: Picture, options: Str) {
  write_file("photo.ppm", as_ppm(photo))
  expect run_command("photo.ppm out {options}".trim()) == CommandResult {}
}

// The reasons for refusing a damaged photo.
pub const too_few_pixels = "it has fewer pixels than its header says"
pub const cr_lf = "its header ends in CR LF, so it's unclear where its pixels begin"
pub const second_blank = "it has a second blank after its header and bytes to spare, so it's unclear where its pixels begin"

pub fn damage_refusal(reason: Str) -> CommandResult {
  CommandResult { exit_code: 1, stderr: "flatten: can't use the photo: {reason}\n" }
}

pub fn overwrite_refusal() -> CommandResult {
  CommandResult { exit_code: 2, stderr: "flatten: the output would replace the photo\n" }
}

pub fn exists(path: Path) -> Bool { main_host().run_function(() => io.exists(path)) }

pub fn make_folder(folder: Path) { main_host().run_function(() => io.make_folders(folder)) }

pub fn move_folder(from: Path, to: Path) { main_host().run_function(() => io.rename(from, to)) }

pub fn remove_folder(folder: Path) { main_host().run_function(() => io.remove_tree(folder)) }

// A folder has no contents.
pub data Entry { name: Text, contents: List<u8>? }

// All that's below a folder, hidden or not.
pub fn files_in(folder: Path) -> List<Entry> {
  main_host().run_function(() => {
    if not io.exists(folder) { return [] }
    opened = io.Folder.open_to_read(folder)
    opened.walk(enter: _ => true).map(found => Entry {
      name: found.name,
      contents: if found.stat.kind == :file { opened.read(found.name) } else { none },
    })
  })
}

// A drawing has to have all its layers beside it, and flat.ppm all its run's files.
pub fn expect_one_run(found: [Entry], runs: [List<Entry>]) {
  named = found.filter(file => not file.name.starts_with("."))
  whole = runs.first_where(run => named.all(file => run.has(file))) else panic("runs are mixed")
  if named.any(file => file.name is "lines.pbm" | "preview.pgm") {
    expect whole.all(file => named.has(file) or not file.name.starts_with("tone-"))
  }

  if named.any(file => file.name == "flat.ppm") { expect named == whole }
}

// The pixels of a PBM that has to be of this size, or none if there's no such file.
pub fn saved_bits(path: Str, width: Int, height: Int) -> List<u8>? {
  (file, header) = (try read_file_bytes(path), "P4\n{width} {height}\n")
  expect file.starts_with(header) and file.size == header.size + (width + 7) / 8 * height
  copy file[header.size..]
}

pub fn is_black(bits: [u8], width: Int, x: Int, y: Int) -> Bool {
  (bits[y * ((width + 7) / 8) + x / 8] >> (7 - x % 8)) & 1 == 1
}

// A picture of 8 by 1 has one byte in each layer. Some layers may be missing, as after a crash.
pub fn layer_bytes(folder: Str) -> List<u8> {
  List.filled_by(9, tone => saved_bits("{folder}/tone-{tone + 1}.pbm", 8, 1) else []).flatten()
}

// The tone of each pixel, which has to be black in just one layer.
pub fn saved_tones(width: Int, height: Int, count: Int) -> List<Int> {
  layers = List.filled_by(count, tone => {
    saved_bits("out/tone-{tone + 1}.pbm", width, height) else panic("each tone has a layer")
  })

  List.filled_by(width * height, pixel => {
    has_it = layers.map(layer => is_black(layer, width, pixel % width, pixel / width))
    expect has_it.count(is_in => is_in) == 1
    has_it.find(true) else panic("there's one")
  })
}

pub fn saved_flat(photo: Picture) -> Picture {
  file = read_file_bytes("out/flat.ppm") else panic("the run wrote it")
  Picture { ..photo, samples: file.last_items(photo.samples.size) }
}

pub type Next = go_on | stop

// Runs the command over and over, pausing it one file operation later each time. `prepare` comes
// before each run, and `interrupt` during its pause. `check` gets what the run and `interrupt`
// gave.
//
// Returns the result of the last run, which ended before its pause, or none if `check` stopped
// sooner.
pub fn at_each_file_operation<T>(
  command: Str,
  prepare: fn(),
  interrupt: concurrent fn() -> T,
  check: fn(CommandResult, T) -> Next,
) -> CommandResult? {
  for operation in 1..200 {
    prepare()
    (run, interrupted) =
      sim.pause_at_file_operation(operation, 1m, () => run_command(command), _ => interrupt())
    found = interrupted else return run
    if check(run, found) is :stop { return none }
  }

  panic("a run has fewer operations than that")
}
