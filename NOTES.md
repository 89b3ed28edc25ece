# Notes

## Open questions
SPEC.md is a brief, so these were decided without the owner.
- **Can the followers change tracks at any angle?** Assumed so. Many antique boxes shift only once
  a turn, at a fixed angle, which would mean moving phrases to suit the cams.
- **Is a song with one impossible phrase cut without it?** No. The whole song is refused.
- **What are the box's real dimensions?** None are given. The whistle's range, the air that it uses
  and the spring's strength are plausible guesses, and haven't been measured on a real box.

## Rules that must always hold
1. No cam rises more steeply than its follower can climb, or drops away faster than it can fall,
   anywhere round the wheel.
2. Tracks change only while the air valve is shut, and the followers meet no ledge as they cross.
3. Every phrase sounds when and as I wrote it, or I'm told that it's impossible to fit.
4. I never cut more tracks than the song needs, and a song that can be split isn't refused.
5. The bird never sings on air that it doesn't have.
6. What I hear is what the cams would play.
