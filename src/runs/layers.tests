// Which tone layer each pixel is saved in.
import server/scenarios { CommandResult, read_file_bytes, run_command }
import ../drawings { draw, with_grain }
import ../picture { color_at }
import ../runs { as_ppm, flatten, layer_bytes, saved_flat, saved_tones, with_samples }

test "a pixel's layer goes by its smoothed brightness" with scenarios {
  with_samples(() => {
    expect run_command("halves.pgm out") == CommandResult {}
    expect layer_bytes("out") == [0xf0, 0, 0, 0x0f]

    // This is too low a tolerance to blend the 66 with its neighbors.
    expect run_command("halves.pgm out --tolerance 1") == CommandResult {}
    expect layer_bytes("out") == [0xb0, 0x40, 0, 0x0f]
  })
}

test "over several bands, the saved masks go by the saved picture's brightness" with scenarios {
  (width, height, count) = (each(5, 67), 60, each(2, 5))
  photo = with_grain(draw(width, height, (x, y) => [u8(4 * y), u8(4 * y), u8(3 * x)]), 20)
  with_samples(() => {
    flatten(photo, "-p 1 -l {count}")
    flat = saved_flat(photo).samples
    var shades = List<(Int, Int)>()
    for pixel, tone in saved_tones(width, height, count) {
      [red, green, blue] = color_at(flat, pixel)
      brightness = (299 * Int(red) + 587 * Int(green) + 114 * Int(blue) + 500) / 1000
      expect 256 * tone - 64 <= brightness * count + count
        and brightness * count < 256 * tone + 256 + 64
      shades.push((brightness, tone))
    }

    shades.sort()
    shades.dedup()
    expect shades.map(shade => shade.1).is_sorted()
    expect shades.size == Set.of(shades.map(shade => shade.0)).size
  })
}

// The wall's two shades lie on both sides of an even cut, and the other bands are all black.
test "a wall stays in one layer, whichever band it's in" with scenarios {
  top = each(0, 40, 98)
  photo = draw(1, 100, (_, y) => [u8(if top <= y < top + 2 { 126 + 3 * (y - top) } else { 0 }); 3])
  with_samples(() => {
    flatten(photo, "-r 1 -t 1 -p 1 -l 2")
    expect read_file_bytes("out/flat.ppm") == as_ppm(photo)

    found = saved_tones(1, 100, 2)
    expect found[top] == found[top + 1]
  })
}
