"""Runs the built program and reads its files, for the scripts beside this one."""
import os
import subprocess


def run(photo, *options, is_piped=True, cores=None, says=b""):
    """Flattens the photo into out/. The run has to succeed, and print just `says` as its errors."""
    if not is_piped:
        with open("photo", "wb") as file:
            file.write(photo)

    command = [os.environ["PROGRAM"], "-" if is_piped else "photo", "out", *options]
    env = dict(os.environ, STET_CORES=str(cores)) if cores else None
    ended = subprocess.run(
        command, input=photo if is_piped else b"", env=env, stderr=subprocess.PIPE
    )
    assert (ended.returncode, ended.stderr) == (0, says), (ended.returncode, ended.stderr)


def flatten(width, height, samples, *options, **how):
    """Returns the samples of flat.ppm, for a raw color photo. `how` is passed on to `run`."""
    header = b"P6\n%d %d\n255\n" % (width, height)
    run(header + samples, *options, **how)
    return read_pixels("out/flat.ppm", header)


def read_pixels(path, header):
    with open(path, "rb") as file:
        assert file.read(len(header)) == header, path
        return file.read()
