# Notes

## Open questions
None.

## Rules that must always hold
1. No cam rises more steeply than its follower can climb, or drops away faster than it can fall,
   anywhere round the wheel.
2. Tracks change only while the air valve is shut, and the followers meet no ledge as they cross.
   With fixed changes, they cross every cam at the same angles.
3. Every phrase sounds when and as I wrote it, or I'm told that it's impossible to fit. A slur
   leaves a sound at least half its time. A phrase is later only by what the pauses before it have
   gained, and with `--governor`, those times follow the new speed.
4. Only a pause with a range stretches, and never beyond it.
5. If any lengths of the pauses leave room for fixed changes, they're found, and no gesture comes
   later than it must. Every length in a range that's a whole number of steps is tried.
6. I never cut more tracks than the song needs, and a song that can be split isn't refused. That's
   with the piston going evenly through each pause, or by way of park at a fixed change, since no
   other path is tried.
7. The bird never sings on air that it doesn't have, at any speed.
8. A long enough rest always leaves the bellows full, and never overfull.
9. What I hear is what the cams would play.
10. The governor changes no cam, and moves nothing to another degree or track. At the song's own
    `step`, it changes no answer.
11. A song gives the same answers, whichever line ends it's saved with.
12. Every breath is counted once, in a phrase that has steps.

## Other rules
These are the ones that neither SPEC.md nor README.md gives.

### Times and pitches
- Times are added up from the start of the song before they're rounded to steps, and a half rounds
  up. A slur's half of a sound is counted after that.
- A pitch becomes the nearest of the piston's 256 heights, which is within 11 cents.
- A slide's pitch changes faster at the high end, since it's the piston that moves evenly.
- A very short chirp doesn't open the valve all the way, so it's quieter.

### Changing tracks
- A track may change in any pause, even inside a phrase. A song's first pause is cut like any other,
  and a long pause runs over blank tracks.
- The search adds up a risk for each free change, which grows toward either end of its pause, even
  the start or the end of the song. So one change may be tight, where that leaves others more room.
- In a silence with fixed changes in it, the piston goes evenly to park, arriving as the first
  begins. It stays until the last ends, and goes evenly to the next pitch. After the last sound it
  parks in the same way, even if the song ends first. In a silent song, it parks at 0.
- A range needs `changes fixed`, even if its two times are equal.
- A pause also stretches to give the piston time for a leap, or to get its one step, even if it's
  the song's first or last. The number of tracks plays no part in how far it stretches.

### Air and sound
- The bellows start full. The spring is sized for `tracks` turns, whatever the `step`.
- A short stroke has the same timing and rate as any other, and is finished even if the valve opens.
  Its breath is counted, shown and heard.
- A whistle sounds flatter when it's blown softly.
- The recording runs 41 ms past the song, for the whistle to die away.

### Refusals
Impossible phrases are found in four rounds: pitch and steepness, pauses to change in, the number of
tracks, and air. Only the first round that finds any is reported.
- The first round judges a silence at its longest, and a song's length with pauses at their shortest.
  A gesture that's too brief, even for its slur, is told the fewest whole steps that would do.
- A phrase whose rounded end is past even the largest box is named only for that. The phrases before
  it are judged as usual, so a pause runs on into it, and a slur or a leap into it needs its time.
- With free changes, the second round names the phrases in each run of sounds that stops the song
  and has no pause to change in. It "would fit a track alone" if its degrees, plus those that the
  piston needs from its last pitch back to its first (at least one), come to 360 or fewer.
- With fixed changes, the second round names only the phrase where the first chirp starts that can't
  fit along with all those before it. The refusal has that chirp as soon after the one before as it
  could follow: after the pause's shortest time, and the time that the piston needs to leap to it.
  It doesn't wait for a change, or for the piston to come from park. If it's too soon after a change
  for the piston to come from park, that's the change that it's in the way of.
- Tracks and air are judged after stretching, so a song may be told that it needs over 256 tracks.

### What's shown
- A fixed change counts with the track that it leaves. The last track is shown up to the song's end.
- `plan` counts a chirp in the phrase where it starts, so a phrase that's slurred into may show none.
  It shows `-` for the tracks of a silent phrase. One that rounds to no steps has no breaths, and
  `-` for its air. The song's last moment counts with the last phrase that has any steps.
- `plan` leaves out its table of pauses if none gained time.
