#!/usr/bin/env python3
"""Runs the built program on a 24-megapixel photo, and at the ends of every range."""
import os
import random
import subprocess

random.seed(1)


def flatten(width, height, samples, *options, cores=None):
    header = b"P6\n%d %d\n255\n" % (width, height)
    env = dict(os.environ, STET_CORES=str(cores)) if cores else None
    command = [os.environ["PROGRAM"], "-", "out", *options]
    subprocess.run(command, input=header + samples, env=env, check=True)
    return read_pixels("out/flat.ppm", header)


def read_pixels(path, header):
    with open(path, "rb") as file:
        contents = file.read()
    assert contents.startswith(header), path
    return contents[len(header):]


def with_grain(samples):
    return bytes(sample + random.randint(-12, 12) for sample in samples)


def solid_colors_are_unchanged():
    color = bytes([255, 1, 254])
    for width, height in [(65535, 3), (3, 65535)]:
        for options in [(), ("-r1", "-t1"), ("-r1000", "-t255")]:
            solid = color * (width * height)
            assert flatten(width, height, solid, *options) == solid, (width, height, options)

    # Here millions of pixels add to each lattice point.
    solid = color * (4000 * 3000)
    assert flatten(4000, 3000, solid, "-r1000", "-p1") == solid

    # Here a whole tile is in one cell, so its moments are as large as they can be.
    white = b"\xff" * (3 * 4000 * 3000)
    assert flatten(4000, 3000, white, "-r1000", "-t255", "-p1") == white


def solid_colors_are_unchanged_on_any_grid():
    """The picture spans two tiles and several bands. Cells take over near a radius of 16."""
    for radius in [1, 2, 3, 8, 15, 16, 17, 40, 200, 1000]:
        for tolerance in [1, 2, 5, 20, 255]:
            solid = random.choice([b"\xff" * 3, bytes(3), *[random.randbytes(3)] * 4]) * (531 * 197)
            options = f"-r{radius}", f"-t{tolerance}"
            assert flatten(531, 197, solid, *options) == solid, (solid[:3], options)


def a_large_photo_is_flat_with_a_sharp_edge():
    width, height = 6000, 4000
    clean = bytes([60, 30, 25]) * 2800 + bytes([190, 215, 240]) * 3200
    photo = b"".join(with_grain(clean) for _ in range(50)) * (height // 50)
    flat = flatten(width, height, photo)
    assert len(flat) == len(photo)
    for y in [0, 1234, height - 1]:
        row = flat[y * len(clean):(y + 1) * len(clean)]
        assert all(abs(got - wanted) <= 2 for got, wanted in zip(row, clean)), y

    rows = [b"\xff" * 350 + bytes(400), bytes(750), bytes(750), bytes(350) + b"\xff" * 400]
    for number, row in enumerate(rows, 1):
        assert read_pixels(f"out/tone-{number}.pbm", b"P4\n6000 4000\n") == row * height, number


def any_number_of_cores_gives_the_same_picture():
    noise = random.randbytes(3 * 301 * 700)
    assert flatten(301, 700, noise, "-t60", cores=1) == flatten(301, 700, noise, "-t60", cores=4)


solid_colors_are_unchanged()
solid_colors_are_unchanged_on_any_grid()
a_large_photo_is_flat_with_a_sharp_edge()
any_number_of_cores_gives_the_same_picture()
