#!/usr/bin/env python3
"""Stops a slow pack of the built program, $PROGRAM, in the current folder."""
import glob
import os
import random
import signal
import subprocess
import time

WIDTH, HEIGHT = 2000, 2000
rng = random.Random(1)


def save(name, values):
    with open(name, "wb") as file:
        file.write(b"P5 %d %d 255\n" % (WIDTH, HEIGHT) + values)
    return name


def unfinished():
    return glob.glob(".*saving~")


def stop(maps, sent):
    with open("site.pack", "w") as file:
        file.write("older")
    before = sorted(os.listdir())
    options = ["--crowd", "crowd", "--threshold", "0", "-o", "site.pack"]
    packing = subprocess.Popen(
        [os.environ["PROGRAM"], "pack", *options, *maps],
        stderr=subprocess.PIPE,
        text=True,
        preexec_fn=lambda: signal.signal(sent, signal.SIG_DFL),
    )
    while not unfinished():
        assert packing.poll() is None
        time.sleep(0.001)

    packing.send_signal(sent)
    start = time.monotonic()
    _, errors = packing.communicate()
    seconds = time.monotonic() - start
    print(f"{sent.name}: {seconds:.3f} s")
    assert (packing.returncode, errors) == (-sent, "masts: site.pack: it was stopped\n"), errors
    assert sorted(os.listdir()) == before
    assert open("site.pack").read() == "older"
    assert seconds < 2


save("crowd", b"\1" * (WIDTH * HEIGHT))
strongest = save("strongest", b"\xff" * (WIDTH * HEIGHT))
noisy = [save(f"noisy{number}", rng.randbytes(WIDTH * HEIGHT)) for number in range(12)]

# Nearly every patch has its own ranking, and they all begin alike, so one core sorts them all.
stop([strongest] * 240 + noisy, signal.SIGINT)
