# songbird
songbird lets you hear a clockwork singing bird before you cut any brass. It turns a written song
into a stack of cams, and then simulates the spring, bellows and sliding whistle that play them.

## A first song
Build the program, and write a song of two phrases. The numbers after the pitches are milliseconds,
and the 12 is how many times the trill shakes.

    stet build
    cat > tmp/hello.song <<'END'
    phrase hello
      slide C7 G7 400, pause 700
    phrase goodbye
      trill G7 E7 900 12
    END

`plan` shows how the song fits the box. It's longer than one turn of the stack, so it takes two
tracks, and the change between them falls in the pause.

    $ tmp/main plan tmp/hello.song
    The song takes 2000 ms, and uses 2 of 8 tracks.

    phrase   from ms  to ms  tracks  chirps  breaths  least air
    hello          0   1100       1       1        3        69%
    goodbye     1100   2000       2       1        3        50%

    track  from ms  to ms  degrees used
    1            0    775           155
    2          725   2000           255

`cams` lists the heights to cut, for a piston cam and a valve cam on each track.

    $ tmp/main cams tmp/hello.song | head -n 6
    # Heights in hundredths of a millimeter, one for each degree.

    # Played from 0 degrees round to 155.
    track 1 piston
     170 170 171 172 172 173 174 174 175 176 177 177 178 179 179 180 181 182 182 183
     184 184 185 186 187 187 188 189 189 190 191 192 192 193 194 194 195 196 197 197

`sing` records those cams being played. Open the file in any audio player.

    tmp/main sing tmp/hello.song --out tmp/hello.wav

songs/nightingale.song is a longer song to try.

## Commands
Each command reads a song's file, or standard input if you give it `-`.

| Command | Writes |
|-|-|
| `plan` | Each phrase's time, tracks, chirps and breaths, the time that each track covers, and any pauses that stretched |
| `cams` | Each cam as 360 bytes: its height at each degree, in hundredths of a millimeter |
| `sing` | The sound, as a 48 kHz WAV file |
| `motion` | The piston, valve, beak, breaths, air and spring at each step, as CSV |

The answer goes to standard output, or to the file that `--out` names. That file is replaced only
when the whole answer is ready, and it may not be the song itself, even by way of `<`. A song that's
piped in isn't protected, so `cat my.song | tmp/main plan - --out my.song` overwrites it.

songbird exits with 1 if a phrase is impossible to fit, with 2 for a mistake in the song or the
command line, and with 3 if the output can't be written. The longest song lasts half an hour, and
takes under a second to work out.

## Writing a song
    tracks 4                          # Settings come first.

    phrase greeting
      note E7 120, pause 80           # a pitch, and milliseconds
      slide C7 G7 200                 # from, to, milliseconds
      trill G7 E7 400 8               # the same, and how many times to go there and back
      pause 300

    phrase scolding
      6x slide C8 F7 30, pause 40     # the whole line, six times

A pitch is a note such as `F#7` or `Bb6`, or a number of hertz. The whistle plays from C6 to C8.
Sounds with no pause between them are sung as one chirp, and the first is slurred into the second.
A line ends at LF, at CR LF or at a lone CR, and a file may mix them.

| Setting | Default | Range | Meaning |
|-|-|-|-|
| `tracks` | 8 | 1 to 256 | How many tracks the box has room for |
| `step` | 5 | 1 to 20 | Milliseconds for the stack to turn one degree |
| `shift` | 10 | 1 to 45 | Degrees that the followers take to cross to the next track |
| `climb` | 15 | 1 to 255 | The most that a cam may rise in one degree |
| `fall` | 40 | 1 to 255 | The most that it may drop in one degree |
| `bellows` | 16 | 5 to 1000 | Milliliters of air that the reservoir holds |
| `changes` | `free` | `free` or `fixed` | Whether tracks may change at any angle, or only at the end of a turn |

## How the box works
Each track has two cams, and a lever called a follower rides on each. One pushes the whistle's
piston, and the other opens the air valve and the beak. The stack turns steadily, by one degree in
each step, and the followers spend at most one turn on each track. So with the defaults, a song needs
a pause of 50 ms at least every 1.7 s or so.

songbird uses the fewest tracks that it can. With free changes, the followers may cross at any
angle, and the piston may move meanwhile. songbird keeps those changes away from the ends of their
pauses. For a box that shifts only at one angle, use `changes fixed`.

The spring drives a feeder, which refills the bellows in strokes of up to 4 ml, each followed by a
breath of 100 ms. During a sound it waits for room for a whole stroke, and in a pause it fills
whatever room there is.

The box's dimensions are guesses. The whistle's range, the air that it uses, the feeder and the
spring's strength haven't been measured on a real box.

## A box that changes tracks once a turn
With `changes fixed`, track 1 plays the first turn from 0 degrees, track 2 the second, and so on. The
last `shift` degrees of every turn are a change, in which the valve is shut and the piston is parked
at the song's first pitch. So each chirp has to lie between two changes, with time for the piston to
come from park and to get back. To make room, give some pauses a range:

    changes fixed

    phrase call
      note C7 1000, pause 200 to 900  # at least 200 ms, and at most 900

    phrase answer
      slide C8 C7 800

Such a pause is timed and rounded as its first time. It then gains whole steps, and all that follows
moves later by as much. It may gain the difference between its two times or, if that's more, enough
to last its second time, each rounded down to whole steps. Each repeat stretches separately. Of the
lengths that fit, songbird uses those that let every gesture start earliest, so where pauses touch,
the later stretches first. All four commands use the stretched times, and `plan` ends with a row for
each pause that gained time:

    line  from ms  to ms  added ms
    4        1000   1830       630

songs/nightingale-fixed.song is the nightingale for this box.

## Hearing the same cams at another speed
Once the brass is cut, the governor can still change how fast the stack turns. With `--governor MS`,
from 1 to 20, `plan`, `motion` and `sing` turn it one degree every MS milliseconds. The cams are
still those that are cut for the song's own `step`, so `cams` doesn't take the option.

    tmp/main sing songs/nightingale.song --governor 8 --out tmp/slower.wav

Times follow the new speed: with `step 5` and `--governor 6`, a phrase that ended at 500 ms ends at
600. The pitches are the same, the spring still lasts for `tracks` turns, and nothing else speeds up
or slows down. A song that's refused without the option is refused with it, in the same words.

## If your song is refused
A phrase is never simplified to make it fit, and it moves only when a pause with a range stretches.
If even one is impossible to fit, the whole song is refused:

    $ printf 'phrase leap\nslide C6 C8 20\n' | tmp/main plan -
    songbird: line 2: phrase "leap" is impossible to fit: the followers need 85 ms for this slide

Look for the words of your refusal in the headings below.

### "… Hz is outside the whistle's range"
Keep every pitch from C6 to C8, which is 1047 to 4186 Hz.

### "the followers need … ms"
Give the gesture the time that the refusal asks for, or bring its pitches closer together.
- **Times are rounded to steps.** A sound needs at least two, and a pause at least one. A pause also
  needs time for the piston to reach the next sound.
- **A slur may take at most half of a sound.** Where two sounds touch, the first gives up its last
  steps for the piston to reach the second. From C6 to C8 that's 85 ms, so `note C6 90, note C8 100`
  is refused, and `note C6 170, note C8 100` fits.
- **A trill's legs are equal to within a step,** so `trill C6 C8 120 1` is refused. For a faster
  fall, write slides, as in `slide C6 C8 85, slide C8 C6 35`.
- **A fast trill may limp, even if it isn't refused.** `trill C7 C#7 300 20` has three steps for each
  shake, so it goes up in 5 ms and down in 10 every time.

### "no track can hold all of …" or "… would fit a track alone"
These come with free changes. If no track can hold a run of sounds, shorten it, or break it with a
pause that's long enough to change tracks in. If it would fit a track alone, change the pauses and
pitches on either side of it.
- **A track also needs room for the piston's way back** to where it began, since a cam is a wheel.
  The piston goes evenly through a pause, and no other path is tried. That's why
  `slide C8 C6 1680, pause 500, note C8 500` is refused: when the change ends, the piston is still
  too low to get back to C8 in the rest of the turn. With `pause 100` the piston rises sooner, and
  it fits.

### "its chirp … leaves no room for the track change"
This comes with fixed changes. Shorten the chirp, or give a pause before it a range, so that it can
wait for the next turn.
- **Even the last turn ends with a fixed change.** So `note C7 1755` is refused, though no track
  follows it.
- **Gestures keep their rounding when a pause stretches,** so a sound may be a step longer or
  shorter than it would be after a plain pause. `note C7 1000, pause 800, note C7 1752` fits, but
  with `pause 201 to 800`, the last note rounds to 1755 ms, and is refused.

### "the song needs … tracks" or "it would end after the last of even 256 tracks"
Raise `tracks`, shorten the song, or raise `step` so that each turn lasts longer.
- **A last pause is cut like any other,** so `note C7 1500, pause 1000` takes a second track, which
  is blank. To save the brass, leave the pause out.

### "the bellows run out of air"
Raise `bellows`, shorten the sound, or rest for longer before it.
- **A pause never stretches for air.** A song that runs out is refused, even if a longer pause in its
  range would have saved it. Raise that pause's first time.
- **Even a short stroke takes a whole breath,** in which nothing is pumped. So with small bellows, a
  sound that starts during a breath may run out of air.
- **The spring pumps more slowly as it runs down,** even in a pause. A long rest fills the bellows,
  but a long sound after it can still run out of air: with `bellows 8`,
  `note C7 900, pause 800, note C7 1450` is sung, and with `pause 5000` it's refused. More `tracks`
  give the box a longer spring.
- **More `tracks` can get a song with little air to spare refused,** since the breaths then fall
  elsewhere. With `bellows 7`, `note C7 400, pause 100, note C7 1500` is sung with `tracks 8`, and
  runs out of air with `tracks 9`.
- **The air may run out at the governor's speed,** though it lasts at the song's own. The song is
  then refused, with times at the governor's speed. The nightingale runs out from `--governor 15` up.
  A faster speed can run out too, since the breaths then fall elsewhere.

## What's proved, checked and tested
The proofs start from the song as it's been read, and end at the cams' heights and the whistle's
pitch. They cover runs that finish, and don't rule out a crash. src/faithful.stet defines playing a
song as it's written and leaving room for fixed changes, and `build` in src/bird.stet claims them.

### Proved
**The cams of every song that's accepted can be ridden.**
- No cam rises by more than `climb` or drops by more than `fall` in one degree, all the way round.
- For the whole of each change, both valve cams are shut, and the two piston cams are at the same
  height as each other. With free changes, the piston may be moving.
- With fixed changes, each track plays one turn from 0 degrees, or what's left of the song. For the
  last `shift` degrees of every cam, both ends included, the valve is shut and the piston is at the
  height of the song's first pitch.
- The stack has no more tracks than the box does, and with free changes each is played for less than
  a turn.

**Those cams play the song as it's written.**
- Every phrase keeps its place. As the stack turns, each note, slide, trill and pause, in each
  repeat, starts and ends at the step nearest its written time, plus what the pauses so far have
  gained. The valve is shut throughout a pause, and open throughout a sound.
- In a sound, the piston goes evenly between the heights for its written pitches, as many times as
  it's written to. Only a slur into the next sound cuts it short, by the fewest steps that will
  do, and never by more than half its steps.

**Its pauses stretch only as far as they may, and delay nothing more than they must.**
- Only a pause with a range gains steps, and only with fixed changes. It passes its second time only
  by rounding, which is less than a step.
- The lengths that a pause is allowed are its first time, rounded, plus what it may gain. They
  include every length in its range that's a whole number of steps.
- No other allowed lengths would leave room for fixed changes and have any gesture start or end
  sooner.

**The searches find what fits.**
- With free changes, the search finds the fewest tracks, and never refuses a song that has a split
  that fits the box. That's with the piston moving evenly through each pause. A song that needs
  another path is refused.
- With fixed changes, no chirp is refused for being in the way, if any allowed lengths of the pauses
  leave room for all the changes.
- The first phrase that's found to be past the largest box is the first whose rounded end is past
  it, with pauses at their shortest.

**The simulation keeps to the cams and to its air.**
- The simulated piston and valve follow the cams' edges to within 0.00005 mm, even between steps.
  The simulation is always on a track that carries that moment of the song.
- Given the piston's position, the whistle moves to the pitch for it, or up to 1.1% flat.
- The bellows never give out more air than was pumped in, and never overfill.
- A long enough rest fills them right up, whatever came before it. That takes at most 700 ms, plus
  100 ms for each of their milliliters.
- Setting the governor changes only the speed. Every cam and track stays as it is, and every phrase
  and stretched pause keeps its degrees. At the song's own `step`, it changes and refuses nothing.

### Checked on every run
- The whole song is simulated before anything is written, and is refused if the air runs out. With
  `--governor`, it's simulated at both speeds.
- A refusal names at least one phrase.

### Only tested
- **Reading.** Tests cover reading the song, its line ends and `--governor`, and turning a note's
  name into hertz.
- **Refusals.** Tests check that a refusal for pitch, steepness, length or air is needed, and so is
  one for a pause that's too short even at its longest. They also check that each refusal names the
  right phrases, times and reason, even past the largest box. They compare generated songs with a
  plain version of the rules, in src/plain.tests and src/plain_parking.tests.
- **The rest of the cams' shape.** Tests cover how far the valve opens, the piston's path through a
  pause or to and from park, and where in a pause a free change goes.
- **The movement.** Tests check that the simulation plays every millisecond in order, and they cover
  the spring and the beak. The plain version checks each millisecond of the feeder: when it starts a
  stroke and how fast it pumps, and so how soon a rest really fills the bellows.
- **The sound.** Tests check that the recording gives each millisecond to the whistle. They compare
  its samples and loudness with a floating-point version, and the pitch in the WAV file with the
  written slides and trills.
- **All that's printed.** Tests check that `plan` lists just the pauses that stretched, with their
  times, and counts every breath once, in a phrase that has steps. They compare the answers under
  `--governor` with those of the same song, written for that speed.
- **Saving.** Tests check that `--out` is never left half written, and doesn't replace the song's
  file.

None of it has been compared with a real box. The tests of the whole command are in src/commands/,
with a file for each subject. `stet prove --thorough` checks the proofs, and
`stet test --thorough --scripts` runs every test.
