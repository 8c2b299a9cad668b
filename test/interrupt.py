#!/usr/bin/env python3
"""Sends real signals to the built program while it writes a subset."""
import glob
import os
import shutil
import signal
import subprocess
import time

SAMPLE = os.path.join(os.path.dirname(__file__), "..", "examples", "embryo.planes")


def interrupted(sent, action, repeats):
    """Extracts 8 * repeats ** 2 cells. `action` is how the program inherits the signal."""
    zeros = ",".join(["0"] * repeats)
    process = subprocess.Popen(
        [os.environ["PROGRAM"], "extract", SAMPLE, "out", "-t", "0-3", "-p", zeros, "-z", zeros],
        preexec_fn=lambda: signal.signal(sent, action),
        stdout=subprocess.DEVNULL)
    try:
        while process.poll() is None and not glob.glob(".*/.*/pixels.npy"):
            time.sleep(0.001)
        process.send_signal(sent)
        return process.wait(30)
    finally:
        process.kill()


# Each of these would write 800 MB if it went on.
for sent in [signal.SIGINT, signal.SIGTERM, signal.SIGHUP]:
    assert interrupted(sent, signal.SIG_DFL, 1500) == -sent
    assert os.listdir() == [], os.listdir()

# Under nohup, it finishes, with the sample's usual warning.
assert interrupted(signal.SIGHUP, signal.SIG_IGN, 200) == 1
assert os.listdir() == ["out"], os.listdir()
shutil.rmtree("out")
