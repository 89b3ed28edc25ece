#!/usr/bin/env python3
# Cuts the largest box for the fastest step and plays it at the slowest, and then the other way round.
# Each has to give the answers of the same song, written for that speed.
import filecmp

from songbird import run

CALLS = 256


def song(step_ms, changes):
    """Returns a song that takes every track, and has the same degrees whatever its step."""
    if changes == "fixed":
        call = f"pause {step_ms} to {360 * step_ms}, slide C8 C6 {200 * step_ms}"
    else:
        call = f"slide C6 C8 {200 * step_ms}, pause {140 * step_ms}"
    box = f"changes {changes}\ntracks {CALLS}\nstep {step_ms}\nbellows 1000\n"
    return box + f"phrase call\n{call}\n" * CALLS


for changes in ["free", "fixed"]:
    for step_ms, governor_ms in [(1, 20), (20, 1)]:
        governed, written = song(step_ms, changes), song(governor_ms, changes)
        for command in ["sing", "motion", "plan"]:
            run(command, "-", "--governor", str(governor_ms), "--out", "governed", song=governed)
            run(command, "-", "--out", "written", song=written)
            filecmp.clear_cache()
            assert filecmp.cmp("governed", "written", shallow=False), (changes, step_ms, command)

        with open("governed") as plan:
            assert f"uses {CALLS} of {CALLS} tracks" in plan.readline()
