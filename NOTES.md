# Notes

## Open questions
None.

## Rules that must always hold
1. No cam rises more steeply than its follower can climb, or drops away faster than it can fall,
   anywhere round the wheel.
2. Tracks change only while the air valve is shut, and the followers meet no ledge as they cross.
3. Every phrase sounds when and as I wrote it, or I'm told that it's impossible to fit. It's later
   only by what the pauses before it have gained. With `--governor`, those times follow the new speed.
4. I never cut more tracks than the song needs, and a song that can be split isn't refused. That's
   with the piston going evenly through each pause, or by way of park at a fixed change, since no
   other path is tried.
5. The bird never sings on air that it doesn't have, at any speed.
6. What I hear is what the cams would play.
7. A long enough rest always leaves the bellows full, and never overfull.
8. Every sound keeps at least half its time for what I wrote, or I'm told that its phrase is
   impossible to fit.
9. With fixed changes, the followers cross every cam at the same angles, with the valve shut, and
   meet no ledge and no slope that they can't ride.
10. Only a pause with a range stretches, and never beyond it. Every sound stays as I wrote it.
11. If any lengths leave room for the changes, they're found, and no gesture comes later than it
    must.
12. The governor changes no cam, and moves nothing to another degree or track.
13. Without `--governor`, or with it equal to the song's `step`, the governor changes no answer.
14. A song gives the same answers, whichever line ends it's saved with.
15. Every length in a pause's range that's a whole number of steps is tried.
16. Every breath is counted once, in a phrase that has steps.

## Other rules
- Each gesture starts and ends at the step nearest its written time, counted from the start of the
  song, with a half rounding up, and then moves by the whole steps that pauses have gained. A sound
  needs at least two steps, and a pause at least one.
- A pitch becomes the nearest of the piston's 256 heights, which is within 11 cents. A softly blown
  whistle then sounds up to 1% flat.
- A slide moves the piston evenly, so its pitch changes faster at the high end.
- A trill ends on its first pitch, and its legs are equal to within a step. So a fast one may limp,
  as `trill C7 C#7 300 20` does. A faster fall takes slides.
- Sounds with no pause between them are one chirp. If their pitches differ, the first is shortened
  by the time that the piston needs to reach the second.
- That slur may take at most half the sound's steps, after rounding, and exactly half is allowed.
  Otherwise the sound is refused in the first round, with the fewest whole steps that would do.
- In a pause with no fixed change in it, the piston moves evenly to the next sound's pitch.
- A track may change in any pause, even inside a phrase. With free changes, the followers may cross
  at any angle, and the piston may move meanwhile.
- With fixed changes, each track plays one turn from 0 degrees. The last `shift` degrees of every
  turn, even the song's last, are a change. Throughout it, both ends included, the valve is shut and
  the piston is parked at the height of the song's first pitch, or at 0 in a silent song.
- In a silence with fixed changes in it, the piston goes evenly to park, arriving as the first
  begins. It stays until the last ends, and goes evenly to the next pitch. After the last sound it
  parks in the same way, even if the song ends first.
- `pause 300 to 900` is timed and rounded as `pause 300`. It may gain whole steps worth up to 600 ms
  or, if that's more, enough to last 900 ms rounded down to whole steps. Later gestures keep their
  rounding. Each repeat stretches separately. Where pauses touch, the later stretches first. Air and
  the number of tracks play no part in the choice.
- A pause also stretches to give the piston time for a leap, or to get its one step, even if it's
  the song's first or last.
- A range needs `changes fixed`, even if its two times are equal.
- A song's first or last pause is cut like any other, and a long one runs over blank tracks.
- The search adds up a risk for each free change, which grows toward either end of its pause, even
  the start or the end of the song. So one change may be tight, where that leaves others more room.
- A very short chirp doesn't open the valve all the way, so it's quieter.
- The bellows start full. The spring is sized for `tracks` turns, whatever the `step`, so a larger
  box tires more slowly.
- While the valve is open, a waiting feeder needs room for all its 4 ml. In any millisecond when the
  valve is shut, it starts a stroke for whatever room there is, up to 4 ml. With none, it waits.
- A short stroke has the same timing and rate as any other, and is finished even if the valve opens.
  The usual breath follows, and is counted, shown and heard.
- The box's dimensions are guesses, and are called so: the whistle's range, the air that it uses,
  the feeder and the spring's strength.
- One impossible phrase refuses the whole song.
- Impossible phrases are found in four rounds: pitch and steepness, pauses to change in, the number
  of tracks, and air. Only the first round that finds any is reported.
- The first round judges a silence at its longest, and a song's length with pauses at their shortest.
  Tracks and air are judged after stretching, so a song may be told that it needs over 256 tracks.
- With free changes, the second round names the phrases in each run of sounds that stops the song and has
  no pause to change in. It "would fit a track alone" if its degrees, plus those that the piston
  needs from its last pitch back to its first (at least one), come to 360 or fewer.
- With fixed changes, the second round names only the phrase where the first chirp starts that can't
  fit along with all those before it. If that chirp is too soon after a change for the piston to come
  from park, that's the change that it's in the way of.
- That refusal has the chirp as soon after the one before as it could follow: after the pause's
  shortest time, and the time that the piston needs to leap to it. It doesn't wait for a change, or
  for the piston to come from park.
- A song is judged at its own `step` first, so `--governor` never saves it or rewords its refusal.
  Then its air is judged again at the governor's speed, and it's refused if that runs out. That
  refusal has the usual words, with times at the governor's speed.
- The governor changes only how long a degree takes. The spring still lasts for `tracks` turns, and
  the feeder, the breaths, the beak's lag and the whistle keep their own times.
- A fixed change counts with the track that it leaves. The last track is shown up to the song's end.
- `plan` lists each pause that gained time, and leaves that table out if none did.
- A phrase whose rounded end is past even the largest box is named only for that. The phrases before
  it are judged as usual, so a pause runs on into it, and a slur or a leap into it needs its time.
- `plan` counts a chirp in the phrase where it starts, so a phrase that's slurred into may show none.
  It shows `-` for the tracks of a silent phrase. One that rounds to no steps has no breaths, and
  `-` for its air. The song's last moment counts with the last phrase that has any steps.
- The recording runs 41 ms past the song, for the whistle to die away.
- `--out` is replaced only when the whole output is ready, and may not be the song itself, even
  by way of `<`. A song that's piped in by another program can't be traced to its file.
