#!/usr/bin/env python3
"""Runs the built program on a 24-megapixel photo, and at the ends of every range."""
import random

from program import flatten, read_pixels, run

random.seed(1)


def with_grain(samples):
    return bytes(sample + random.randint(-12, 12) for sample in samples)


def solid_colors_are_unchanged():
    color = bytes([255, 1, 254])
    for width, height in [(65535, 3), (3, 65535)]:
        for options in [(), ("-r1", "-t1"), ("-r1000", "-t255")]:
            solid = color * (width * height)
            assert flatten(width, height, solid, *options) == solid, (width, height, options)

    # Here millions of pixels add to each lattice point.
    solid = color * (4000 * 3000)
    assert flatten(4000, 3000, solid, "-r1000", "-p1") == solid

    # Here a whole tile is in one cell, so its moments are as large as they can be.
    white = b"\xff" * (3 * 4000 * 3000)
    assert flatten(4000, 3000, white, "-r1000", "-t255", "-p1") == white


def solid_colors_are_unchanged_on_any_grid():
    """The picture spans two tiles and several bands. Cells take over at a radius of 15."""
    for radius in [1, 2, 3, 8, 14, 15, 16, 17, 40, 200, 1000]:
        for tolerance in [1, 2, 5, 20, 255]:
            solid = random.choice([b"\xff" * 3, bytes(3), *[random.randbytes(3)] * 4]) * (531 * 197)
            options = f"-r{radius}", f"-t{tolerance}"
            assert flatten(531, 197, solid, *options) == solid, (solid[:3], options)


def a_large_photo_is_flat_with_a_sharp_edge():
    width, height = 6000, 4000
    clean = bytes([60, 30, 25]) * 2800 + bytes([190, 215, 240]) * 3200
    photo = b"".join(with_grain(clean) for _ in range(50)) * (height // 50)
    flat = flatten(width, height, photo)
    assert len(flat) == len(photo)
    for y in [0, 1234, height - 1]:
        row = flat[y * len(clean):(y + 1) * len(clean)]
        assert all(abs(got - wanted) <= 2 for got, wanted in zip(row, clean)), y

    rows = [b"\xff" * 350 + bytes(400), bytes(750), bytes(750), bytes(350) + b"\xff" * 400]
    for number, row in enumerate(rows, 1):
        assert read_pixels(f"out/tone-{number}.pbm", b"P4\n6000 4000\n") == row * height, number


def any_number_of_cores_gives_the_same_picture():
    noise = random.randbytes(3 * 301 * 700)
    assert flatten(301, 700, noise, "-t60", cores=1) == flatten(301, 700, noise, "-t60", cores=4)


def trace(rows, *options, cores=None):
    """Returns the rows of the lines and of the preview, for a gray photo that's already flat."""
    width, height = len(rows[0]), len(rows)
    header = b"P5\n%d %d\n255\n" % (width, height)
    run(header + b"".join(rows), "-p1", "--lines", *options, cores=cores)
    bits = read_pixels("out/lines.pbm", b"P4\n%d %d\n" % (width, height))
    grays = read_pixels("out/preview.pgm", header)
    row_size = (width + 7) // 8
    assert len(bits) == row_size * height and len(grays) == width * height
    lines = [
        int.from_bytes(bits[at:at + row_size], "big") >> (-width % 8)
        for at in range(0, len(bits), row_size)
    ]
    return lines, [grays[at:at + width] for at in range(0, len(grays), width)]


def columns(width, first, end):
    """A row of the lines, as a number, that's black from column `first` up to `end`."""
    return ((1 << (end - first)) - 1) << (width - end)


def a_large_photo_gets_a_wider_pen_and_loses_longer_specks():
    """At this size the pen is 4 wide, and the shortest stroke is 80 long."""
    width, height = 6000, 4000
    rows = [b"\x28" * 2800 + b"\xdc" * 3200] * height
    for y, length in [(1000, 79), (2000, 80)]:
        rows[y] = rows[y][:4000] + b"\x28" * length + rows[y][4000 + length:]

    lines, preview = trace(rows)
    for y in range(height):
        wanted = columns(width, 2798, 2802)
        grays = bytearray(b"\x40" * 2798 + bytes(4) + b"\xff" * 3198)
        if y == 1000:
            grays[4000:4079] = b"\x40" * 79
        if 1999 <= y <= 2002:
            wanted |= columns(width, 3999, 4082)
            grays[3999:4082] = bytes(83)
        assert lines[y] == wanted and preview[y] == grays, y


def a_stroke_of_millions_of_pixels_is_drawn_whole():
    """A faint line winds down the whole picture, and only its very last pixel is strong."""
    width, height = 6000, 3999
    wall, faint = b"\xc8", b"\x78"
    across, right, left = faint * width, wall * (width - 1) + faint, faint + wall * (width - 1)
    turns = [across, right, right, right, across, left, left, left]
    rows = [wall * width] + [turns[y % 8] for y in range(height - 2)] + [wall * width]
    options = "-t1", "--edge", "150", "--pen", "1"
    assert not any(trace(rows, *options)[0])

    rows[-2] = bytes(1) + faint * (width - 1)
    lines, _ = trace(rows, *options)
    for y, row in enumerate(rows):
        assert lines[y] == int(row.translate(bytes.maketrans(b"\0\x78\xc8", b"110")), 2), y


def the_longest_stroke_is_kept_either_way_up():
    side, options = 65535, ("--shortest", "65535", "--pen", "64")
    assert trace([bytes(side), b"\xff" * side], *options)[0] == [columns(side, 0, side)] * 2
    assert trace([b"\xff\0"] * side, *options)[0] == [0b11] * side
    assert trace([b"\xff\0"] * (side - 1), *options)[0] == [0] * (side - 1)


def soft_edges_get_the_lines_that_the_readme_says():
    def count_lines(dark, light, options, width=6000, ramp=12):
        grays = [round(dark + (light - dark) * (x + 1) / (ramp + 1)) for x in range(ramp)]
        side = (width - ramp) // 2
        row = bytes(gray for gray in [dark] * side + grays + [light] * side for _ in range(3))
        flatten(width, 200, row * 200, "--lines", *options.split())
        bits = read_pixels("out/lines.pbm", b"P4\n%d 200\n" % width)
        middle = "".join(f"{byte:08b}" for byte in bits[len(bits) // 2:][:width // 8])
        return middle.count("01")

    grays = {"": 2, "-r100": 2, "-p10": 2, "-t30": 1, "-t30 --pen 1": 2, "-t40 --pen 1": 1}
    grays |= {"-t80": 0, "-t80 --edge 20": 1}
    assert {options: count_lines(60, 180, options) for options in grays} == grays
    extremes = {"": 2, "--pen 1": 4, "-t60": 2, "-t100 --pen 1": 1, "-t160": 0}
    assert {options: count_lines(0, 255, options) for options in extremes} == extremes
    assert count_lines(60, 180, "", 1000, 2) == count_lines(0, 255, "", 1000, 2) == 1


def any_number_of_cores_gives_the_same_lines():
    noise = [random.randbytes(301) for _ in range(700)]
    assert trace(noise, "--edge", "220", cores=1) == trace(noise, "--edge", "220", cores=4)


solid_colors_are_unchanged()
solid_colors_are_unchanged_on_any_grid()
a_large_photo_is_flat_with_a_sharp_edge()
any_number_of_cores_gives_the_same_picture()
a_large_photo_gets_a_wider_pen_and_loses_longer_specks()
a_stroke_of_millions_of_pixels_is_drawn_whole()
the_longest_stroke_is_kept_either_way_up()
soft_edges_get_the_lines_that_the_readme_says()
any_number_of_cores_gives_the_same_lines()
