#!/usr/bin/env python3
# Runs the largest box with fixed changes through each command, and checks the rules again on what's
# printed. Then it tries the songs that give the search the most work.
import os
import wave

from songbird import check_slopes, read_cams, run

STEP_MS, SHIFT, CLIMB, FALL, CALLS = 20, 10, 15, 40, 256
TURN_MS, WIDEST, PARK = 360 * STEP_MS, 2**63 - 1, 170
BOX = f"changes fixed\ntracks 256\nstep {STEP_MS}\nbellows 1000\n"

# No two calls fit in a turn, so each waits for the next. The piston takes 6 steps from park to C8.
call = f"pause 1 to {WIDEST}, slide C8 C6 3000, trill C6 G6 1000 3"
song = BOX + "phrase first\nnote C7 4000\n" + f"phrase call\n{call}\n" * (CALLS - 1)
starts_ms = [0] + [turn * TURN_MS + 6 * STEP_MS for turn in range(1, CALLS)]
song_ms = starts_ms[-1] + 4000

pistons, valves, _ = read_cams(run("cams", "-", song=song))
assert len(pistons) == len(valves) == CALLS
check_slopes(pistons + valves, CLIMB, FALL)

for piston, valve in zip(pistons, valves):
    assert all(piston[angle] == PARK and valve[angle] == 0 for angle in range(-SHIFT, 1))

rows = run("motion", "-", song=song).splitlines()[1:]
assert len(rows) == song_ms // STEP_MS + 1
for step, row in enumerate(rows):
    ms, track, piston, valve_percent = map(int, row.split(",")[:4])
    assert track == max(1, (step + 359) // 360) and piston == pistons[track - 1][step % 360]
    assert (valve_percent > 0) == (0 < ms - starts_ms[track - 1] < 4000)

stretches = run("plan", "-", song=song).split("added ms\n")[1].splitlines()
assert [int(row.split()[2]) for row in stretches] == starts_ms[1:]

run("sing", "-", "--out", "song.wav", song=song)
with wave.open("song.wav") as recording:
    assert recording.getnframes() == (song_ms + 41) * 48
    for ms, is_sung in [(-20, False), (100, True)]:
        recording.setpos((starts_ms[-1] + ms) * 48)
        assert (max(memoryview(recording.readframes(240)).cast("h")) > 5000) == is_sung
os.remove("song.wav")

# A turn holds 117 of the shortest chirps, and 46,000 of them are nearly the most that can be written.
chirps = f"x note C7 39, pause 1 to {WIDEST}\n"
assert "uses 256 of 256 tracks" in run("plan", "-", song=f"{BOX}phrase a\n{117 * 256}{chirps}")
assert "needs 394 tracks" in run("plan", "-", song=f"{BOX}phrase a\n46000{chirps}", exit_code=1)
refusal = run("plan", "-", song=f"{BOX}phrase a\n45000{chirps}phrase b\nnote C7 7020\n", exit_code=1)
assert refusal.count("\n") == 1 and '"b" is impossible to fit: its chirp' in refusal

pauses = f"{BOX}phrase a\n{CALLS * TURN_MS}x pause 1 to {WIDEST}\n"
assert "added ms" not in run("plan", "-", song=pauses)
