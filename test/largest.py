#!/usr/bin/env python3
# Runs the largest box through each command, and checks the rules again on what's printed.
import os
import wave

from songbird import check_slopes, read_cams, run

STEP_MS, SHIFT, CLIMB, FALL, CALLS = 20, 10, 15, 40, 256
CALL = "slide C6 C8 1000, trill C8 G7 2000 10, pause 1400, slide G7 D6 1000, pause 1540"
CALL_MS = 6940

with open("song", "w") as song:
    song.write(f"tracks 256\nstep {STEP_MS}\nbellows 100\n")
    song.writelines(f"phrase call{n}\n{CALL}\n" for n in range(CALLS))

pistons, valves, arcs = read_cams(run("cams", "song"))
assert len(pistons) == len(valves) == len(arcs) == CALLS
check_slopes(pistons + valves, CLIMB, FALL)

for track in range(1, len(arcs)):
    start = arcs[track][0]
    assert (start + SHIFT) % 360 == arcs[track - 1][1]
    for angle in ((start + step) % 360 for step in range(SHIFT + 1)):
        assert valves[track - 1][angle] == valves[track][angle] == 0
        assert pistons[track - 1][angle] == pistons[track][angle]

# The motion is that of the printed cams, and the valve is open just when the song says.
rows = run("motion", "song").splitlines()[1:]
assert len(rows) == CALLS * CALL_MS // STEP_MS + 1
for step, row in enumerate(rows):
    ms, track, piston, valve_percent = map(int, row.split(",")[:4])
    assert ms == step * STEP_MS and piston == pistons[track - 1][step % 360]
    is_sung = 0 < ms % CALL_MS < 3000 or 4400 < ms % CALL_MS < 5400
    assert (valve_percent > 0) == (valves[track - 1][step % 360] > 0) == is_sung

phrases = [line.split() for line in run("plan", "song").splitlines() if line.startswith("call")]
assert [int(words[1]) for words in phrases] == [n * CALL_MS for n in range(CALLS)]

# Half an hour in, the last call's final slide is still on time.
run("sing", "song", "--out", "song.wav")
with wave.open("song.wav") as recording:
    assert recording.getparams()[:4] == (1, 2, 48000, (CALLS * CALL_MS + 41) * 48)
    for ms, is_sung in [(4380, False), (4440, True), (5360, True), (5420, False)]:
        recording.setpos(((CALLS - 1) * CALL_MS + ms) * 48)
        assert (max(memoryview(recording.readframes(240)).cast("h")) > 5000) == is_sung
os.remove("song.wav")
