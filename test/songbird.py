"""Runs the built program and reads what it prints, for the scripts beside this."""
import os
import subprocess


def run(*args, song="", exit_code=0):
    """Returns the output, or the complaint if there should be one. `song` is the standard input."""
    # Each takes under a second. The limit only catches a search that's gone far astray.
    ran = subprocess.run(
        [os.environ["PROGRAM"], *args], input=song, capture_output=True, text=True, timeout=30
    )
    assert ran.returncode == exit_code, ran.stderr
    return ran.stderr if exit_code else ran.stdout


def read_cams(text):
    """Returns each track's piston cam, its valve cam, and the angles at which it starts and ends."""
    cams, arcs = [], []
    for line in text.splitlines():
        words = line.rstrip(".").split()
        if line.startswith("# Played"):
            arcs.append([int(word) for word in words if word.isdigit()])
        elif line.startswith("track"):
            cams.append([])
        elif line.startswith(" "):
            cams[-1] += map(int, words)
    return cams[0::2], cams[1::2], arcs


def check_slopes(cams, climb, fall):
    for cam in cams:
        assert len(cam) == 360
        assert all(-fall <= cam[angle] - cam[angle - 1] <= climb for angle in range(360))
