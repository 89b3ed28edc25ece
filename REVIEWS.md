# Reviews

## 2027-01-09, at 95dee38
I found two small bugs. I saw no panic and no wrong cam, time or pitch. A song with no phrase line
below is one phrase.

### What I tried
- 16,000 random songs, free and fixed, against a separate model, of which about 6,000 were accepted.
  It checked the printed cams' slopes and changes, `plan`'s times, chirps and stretches, `motion`
  against `cams`, and the WAV's length and held pitches, with and without `--governor`. It also
  checked which songs are refused for steepness or a fixed change. It didn't model the air, the
  fewest tracks or the piston's path in a pause.
- The 24 given cases, and most of README.md's examples.
- Odd text: CR LF, control characters in names, `#` in a name, `B#7`, 64-bit numbers, a song cut
  short, the same song twice, and the program's own output. Odd values of `--governor`.
- `--out` through links, to a pipe, a folder and the song itself, past a limit on file size, from two
  runs at once, and killed midway. The kill left the old file whole, and a hidden `.saving~` file.
- Half-hour songs on 256 tracks. `plan` took under 0.3 s, or 1.6 s with 1.7 million phrases.

### Bugs
**1. A song that rounds to exactly 256 turns is refused as too long.**

    printf 'changes fixed\ntracks 256\nphrase a\nnote C7 100, pause 460701\n' | tmp/main plan -

It should take 460800 ms and use 256 of 256 tracks. By NOTES.md, a gesture ends at the step nearest
its written time, which here is the box's last. One turn smaller, `tracks 255` with `pause 458901` is
accepted. The program exits with 1 and says "it would end after the last of even 256 tracks". Only a
song that's under half a step past the largest box meets this. A test in src/score.tests expects
this refusal for such a length with free changes, where no song that long could fit.

**2. `plan` shows air for a last phrase that rounds to no steps.**

    printf 'phrase a\nnote C7 1000, pause 100\nphrase b\npause 2\n' | tmp/main plan -

The row for `b`, from 1100 to 1100 ms, should show `-` for its least air. NOTES.md says so of a phrase
that rounds to no steps, and it does when another phrase follows. The program shows `61%`. A test in
src/report.tests gives the song's last moment to the last phrase, so it may be the note that's wrong.

### For the owner to decide
Each of these follows README.md or NOTES.md, but could hurt a maker.
- **A piped song can be overwritten.** `cat my.song | tmp/main plan - --out my.song` exits with 0,
  and replaces the song with its plan.
- **Widening a range can get a song refused.** With `changes fixed`,
  `note C7 1000, pause 800, note C7 1000` fits, and so does `pause 200 to 800`. But `pause 201 to 800`
  is refused, since it's rounded to 200 ms and gains only 595. Likewise
  `note C6 100, pause 21 to 85, note C8 100` is told that "the followers need 85 ms for this pause".
  That's the ticket's rounding, but rule 11 reads as if any length in the range would be found.
- **The governor can refuse a song that's already cut.** songs/nightingale.song with `--governor 15`
  runs out of air at 28378 ms, so there's nothing to hear. This is NOTES.md's open question.
- **A refusal can point away from its cure.** `slide C8 C6 1680, pause 500, note C8 500` is told that
  0 to 1680 ms "has no 50 ms pause to change in", though a shorter pause after it, of 100 ms, fits.
- **A pause doesn't stretch for air.** With `changes fixed` and `bellows 5`,
  `note C7 700, pause 50 to 400, note C7 600` runs out at 1292 ms, and with `pause 400` it's sung.

## 2027-01-09, at 7806abe
I looked where the review above didn't, and found no new bug. Its two bugs are still there, since no
code has changed.

### What I tried
- 83,000 random songs against a new model, of which about 35,000 were accepted, and a third were run
  with `--governor`. It checked the fewest tracks, the total risk of the free changes, the earliest
  stretches, the piston's path in every pause and to and from park, the valve's opening, and each
  phrase's tracks, breaths and least air. It checked refusals word for word, but for want of a pause
  only their phrases and times. Nothing differed. Its air and risk use the program's own formulas,
  so it doesn't show that those suit a real box. It didn't model the beak.
- 178,000 songs with a few words or numbers swapped for extreme ones. None panicked.
- The WAV's pitch during slides at `--governor` 1 and 20, the fastest trill, silent songs, and the
  rounding of every pitch from 1047 to 4186 Hz, which is within 10 cents.
- The largest refusals: 1.8 million gestures, 500,000 bad phrases, and 170 stretches with no pause
  among 880,000 phrases. Each took under a second, and under 300 MB.
- Options repeated and out of order, closed and full streams, a terminal, a song that arrives in
  pieces, very long file names, and names that aren't UTF-8. `--out` to `>(…)`, to `/dev/stdout` in
  the middle of a log, and to other spellings of the song's path.
- Wide and joined characters in names, odd spaces, and line ends other than LF and CR LF.

### For the owner to decide
None of these is plainly wrong, but each could mislead a maker.
- **A refusal can name only a phrase that a track could hold.** Here `b` is told that "no track can
  hold all of 1740 to 3420 ms", and `a` isn't named:

      printf 'phrase a\nnote C8 1650, pause 90\nphrase b\nnote C6 1680\n' | tmp/main plan -

  The song is rightly refused. But with `note C8 1600, pause 140` in `a`, track 2 holds `b`, unchanged
  and at those very times. The message suggests breaking up `b`, when a shorter note in `a` would do.
- **More tracks can get a song refused for air.** With `bellows 7`,
  `note C7 400, pause 100, note C7 1500` is sung with `tracks 8` or `tracks 256`, with 1% of its air
  or less to spare. With `tracks 9` or `tracks 16` it runs out. README.md offers more tracks as a
  cure, and doesn't say that they can do harm.
- **A fast trill can limp on every shake.** README.md and NOTES.md say that a trill goes up and down
  in equal times. `trill C7 C#7 300 20` has three steps for each shake, so all 20 go up in 5 ms and
  down in 10. That comes of rounding to steps, but nothing warns of it.
- **A lone CR can hide a gesture.** `printf 'phrase a\n# call\rnote C7 100\nnote E7 200\n'` is taken
  as a song of 200 ms, with exit 0, since the C7 is read as part of the comment. An editor may show
  it on a line of its own. It takes mixed line ends: a song with only CRs is refused.
