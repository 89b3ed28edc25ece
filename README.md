# songbird
Hear a clockwork singing bird before you cut any brass. songbird turns a written song into a stack
of cams, and then simulates the spring, bellows and sliding whistle that play them.

    stet build
    tmp/main sing songs/nightingale.song --out tmp/nightingale.wav
    tmp/main plan songs/nightingale.song
    printf 'phrase hello\nslide C7 G7 200\n' | tmp/main cams -

| Command | Writes |
|-|-|
| `sing` | The sound, as a 48 kHz WAV file |
| `plan` | Each phrase's time, tracks, chirps and breaths, and the time that each track covers |
| `cams` | Each cam as 360 bytes: its height at each degree, in hundredths of a millimeter |
| `motion` | The piston, valve, beak, breaths, air and spring at each step, as CSV |

It exits with 1 if a phrase is impossible to fit, with 2 for a mistake in the song or the command
line, and with 3 if the output can't be written. The longest song, half an hour, takes under a second.

## Writing a song
    tracks 4                          # Settings come first.

    phrase greeting
      note E7 120, pause 80           # a pitch, and milliseconds
      slide C7 G7 200                 # from, to, milliseconds
      trill G7 E7 400 8               # the same, and how many times to go there and back
      pause 300

    phrase scolding
      6x slide C8 F7 30, pause 40     # the whole line, six times

A pitch is a note such as `F#7` or `Bb6`, or a number of hertz. The whistle plays from C6 to C8.

| Setting | Default | Range | Meaning |
|-|-|-|-|
| `tracks` | 8 | 1 to 256 | How many tracks the box has room for |
| `step` | 5 | 1 to 20 | Milliseconds for the stack to turn one degree |
| `shift` | 10 | 1 to 45 | Degrees that the followers take to cross to the next track |
| `climb` | 15 | 1 to 255 | The most that a cam may rise in one degree |
| `fall` | 40 | 1 to 255 | The most that it may drop in one degree |
| `bellows` | 16 | 5 to 1000 | Milliliters of air that the reservoir holds |

## How the box works
Each track has two cams. One pushes the whistle's piston, and the other opens the air valve and the
beak. The stack turns steadily, and the followers spend less than one turn on each track, so with
the defaults a song needs a pause of 50 ms at least every 1.7 s or so. songbird uses the fewest
tracks that it can, and keeps the changes as far from any sound as it can. The spring refills the
bellows in short breaths, more slowly as it runs down.

A phrase is never moved or simplified to make it fit. If it's too steep, out of range, too long for
a track, past the last track or short of air, the song is refused:

    $ printf 'phrase leap\nslide C6 C8 20\n' | tmp/main plan -
    songbird: line 2: phrase "leap" is impossible to fit: the followers need 85 ms for this slide

## What's proved, checked and tested
**Proved,** of every stack that's cut:
- No cam rises by more than `climb` or drops by more than `fall` in one degree, all the way round.
- For the whole of each change, both valve cams are shut and both piston cams are level.
- Turning the stack gives back the piston's and the valve's planned heights, at every step.
- It has no more tracks than the box does.

It's also proved that the bellows never give out more air than was pumped in, and never overfill.

**Checked on every run.** The proofs about the stack rest on two checks, which stop the program
if they fail: that each ramp has been given enough steps, and that the search's split is valid.

**Only tested:**
- Reading the song, and that the planned heights have each sound at its written time and pitch.
- That the split has the fewest tracks, and that one is found whenever there is one. These are
  compared with a plain search. Where in a pause the change goes is tested only by examples.
- That a phrase that runs out of air is refused, and that each refusal names the right phrases.
- The spring, the beak, the sound and all that's printed. The whistle is compared with a
  floating-point version. None of it has been compared with a real box.
