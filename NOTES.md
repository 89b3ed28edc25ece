# Notes

## Open questions
SPEC.md is a brief, so these were decided without the owner.
- **Can the followers change tracks at any angle?** Assumed so. Many antique boxes shift only once
  a turn, at a fixed angle, which would mean moving phrases to suit the cams.
- **May the piston move during a change?** Assumed so, since both its cams are then at the same
  height. Holding it still would take a longer pause before a leap.
- **Should the piston try other paths through a pause, to make a song fit?** It doesn't, so rule 4
  holds only for its even path. `slide C8 C6 1680, pause 500, note C8 500` is refused, though the
  piston could start back sooner, as it does with `pause 100`, which fits.
- **Should the bellows fill right up in a long pause?** They don't, since the feeder waits until
  there's room for all its 4 ml. So a longer rest can leave less air: with `bellows 8`,
  `note C7 900, pause 600, note C7 1450` is sung, and with `pause 800` it's refused.
- **How much of a sound may a slur take?** All but a step for each leg, with no warning. In
  `note C6 90, note C8 100`, C6 is held for 5 ms and the rest is a slide. It could be refused instead.
- **May a trill fall faster than it climbs?** Assumed not, so `trill C6 C8 120 1` is refused, though
  the follower can do it, as in `slide C6 C8 85, slide C8 C6 35`.
- **Does a song's last pause have to be cut?** Assumed so, and `note C7 1500, pause 1000` takes a
  second track, which is blank. The box could stop after the last sound instead.
- **Is a song with one impossible phrase cut without it?** No. The whole song is refused.
- **What are the box's real dimensions?** None are given. The whistle's range, the air that it uses
  and the spring's strength are plausible guesses, and haven't been measured on a real box.

## Rules that must always hold
1. No cam rises more steeply than its follower can climb, or drops away faster than it can fall,
   anywhere round the wheel.
2. Tracks change only while the air valve is shut, and the followers meet no ledge as they cross.
3. Every phrase sounds when and as I wrote it, or I'm told that it's impossible to fit.
4. I never cut more tracks than the song needs, and a song that can be split isn't refused.
5. The bird never sings on air that it doesn't have.
6. What I hear is what the cams would play.

## Other rules
- Each gesture starts and ends at the step nearest its written time, counted from the start of the
  song, with a half rounding up. A sound needs at least two steps, and a pause at least one.
- A pitch becomes the nearest of the piston's 256 heights, which is within 11 cents. A softly blown
  whistle then sounds up to 1% flat.
- A slide moves the piston evenly, so its pitch changes faster at the high end.
- A trill ends on its first pitch, and gives its way up as long as its way down.
- Sounds with no pause between them are one chirp. If their pitches differ, the first is shortened
  by the time that the piston needs to reach the second.
- In a pause the piston moves evenly to the next sound's pitch. No other path is tried when splitting.
- A track may change in any pause, even inside a phrase. A pause at the start or the end of the song
  takes up room like any other, and a long one runs over blank tracks.
- The search adds up a risk for each change, which grows toward either end of its pause, even the
  start or the end of the song. So one change may be tight, where that leaves others more room.
- A very short chirp doesn't open the valve all the way, so it's quieter.
- The bellows start full. The spring is sized for `tracks` turns, so a larger box tires more slowly.
- Impossible phrases are found in four rounds: pitch and steepness, pauses to change in, the number
  of tracks, and air. Only the first round that finds any is reported.
- `plan` counts a chirp in the phrase where it starts, so a phrase that's slurred into may show none.
  It shows `-` for the tracks of a silent phrase, and for the air of one that rounds to no steps.
- The recording runs 41 ms past the song, for the whistle to die away.
- `--out` is replaced only when the whole output is ready, and may not be the song itself, even
  by way of `<`. A song that's piped in by another program can't be traced to its file.
