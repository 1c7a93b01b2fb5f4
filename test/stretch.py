#!/usr/bin/env python3
"""Stretches 24-megapixel photos, and those with the longest side, with the built program."""
import random

from program import flatten, read_pixels

random.seed(1)

NOTICE = b"flatten: the photo has too little contrast to stretch, so it wasn't stretched\n"


def one_pass(width, height, samples, *options, is_piped=False, **how):
    """The photo is in a file unless you say otherwise, so that it's read a piece at a time."""
    return flatten(width, height, samples, "-p1", *options, is_piped=is_piped, **how)


def a_large_photo_is_stretched_as_in_an_editor():
    """The lamp and the shadow are each just 1/200 of the photo, so the points are 18 and 72."""
    width, height = 6000, 4000
    row = bytes([30, 25, 20]) * 2800 + bytes([60, 65, 70]) * 3200
    street = bytes(sample + random.randint(-2, 2) for sample in row * 40) * 99
    photo = b"\xfa" * (20 * len(row)) + street + bytes(20 * len(row))
    stretched = bytes(min(max((510 * (value - 18) + 54) // 108, 0), 255) for value in range(256))
    wanted = one_pass(width, height, photo.translate(stretched))
    assert one_pass(width, height, photo, "--stretch") == wanted
    assert one_pass(width, height, photo, "--stretch", is_piped=True, cores=1) == wanted


def a_color_only_escapes_a_stretch_if_it_is_wholly_solid():
    for width, height in [(65535, 3), (3, 65535), (6000, 4000)]:
        solid = bytes([100, 150, 200]) * (width * height)
        assert one_pass(width, height, solid, "--stretch", says=NOTICE) == solid

        spotted = solid[:-1] + bytes([201])
        wanted = bytes([0, 128, 255]) * (width * height)
        assert one_pass(width, height, spotted, "--stretch") == wanted


def a_blank_wall_stays_one_tone_with_no_lines():
    width, height = 6000, 4000
    wall = bytes(gray for _ in range(width * 40) for gray in [random.randint(200, 201)] * 3) * 100
    wanted = one_pass(width, height, wall)
    assert one_pass(width, height, wall, "--stretch", "--lines", says=NOTICE) == wanted
    for name, bits in [("tone-4.pbm", b"\xff"), ("lines.pbm", b"\0")]:
        assert read_pixels(f"out/{name}", b"P4\n6000 4000\n") == bits * (width // 8 * height), name


a_large_photo_is_stretched_as_in_an_editor()
a_color_only_escapes_a_stretch_if_it_is_wholly_solid()
a_blank_wall_stays_one_tone_with_no_lines()
