# Notes

## Rules that must always hold
1. Every peak, and the time given for it, is exactly what a plain scan finds.
2. Cues that overlap are measured together, as the audience hears and sees them.
3. No cue is added, dropped, reordered or moved in time.
4. A safety lamp is never dimmer than the crew wrote it, at any moment, not even by a slower fade.
   It never gets dimmer at all unless the report lists a cue of the crew's that lowered it.
5. A proposal only lowers a level or lengthens a fade. Every cue stays within the crew's allowance,
   counted from what they wrote for that cue, whether it's changed alone or with others.
6. At no moment is a sound turned up higher in the revised show than the crew wrote it, and it ends
   exactly when they wrote. A stop is never changed.
7. No cue keeps a change if its level, its fade or both could be put back as written, with the rest
   as planned, and no moment would be further over a limit.
8. Sounds on either side of two seconds in which no sound plays never change each other's plan.
9. Every moment that's still over a limit in the revised show has a warning under its own scene.
10. A sound that's only loud, or only sudden, is never called both.
11. An estimate only saves time. No plan or reading depends on one, or on the number of cores.
    The peaks and the guide come from mixing every moment.
12. Nothing is reported or saved from a sound file that changed while it was being read.

## Other rules

### The show file
- A line of the show can't have a control character, other than a tab, or a mark that changes the
  text's direction. A comment may, unless it's one that an editor could show as a line break.
- A sound's file has to be inside the sounds folder.
- The revised show keeps none of the original's comments.

### Playing and measuring
- Cues with the same time run in the order that they're written.
- Fades are straight lines, in amplitude or in lux, and take one step each moment. A sound's
  amplitude is in 65,536ths, and each step of its fade is rounded toward where it began.
- A sound that has ended doesn't count as playing, for any rule or limit, but one at -60 dB does.
  That goes by time alone: a stop with no fade makes room for a sound with the same time, even one
  above it, and a sound that's stopped as it starts never plays.
- The mix isn't clipped, so overlapping sounds can read above 0 dB.
- A reading that's exactly at a limit isn't over it. The report rounds to 0.1 dB after comparing.
  But a sound jump is rounded toward a warning, so one that's at its limit or a hair under may
  count.
- Moments over one limit with less than a second between them are one surprise.

### Planning
- The planner steps by 1 dB, 5% of a lamp's written level or 0.25 s, and cuts no sound below -60 dB.
  A cue's lamps, other than safety lamps, are cut by the same share.
- A change has to lessen the excess over the limits as a whole. So one jolt may become a longer and
  milder stretch that's still over.
- A sound is only cut for a loud moment if it adds about a quarter of an equal share, among the most
  sounds that play at once while it plays. For a level cue too, that's over the whole of its sound.
- Sound and level cues are tried alike, in the order written. Needless change is then undone a step
  at a time.
- Light cues with the same time are faded alone first, then all together, and only then cut for a
  jump. Needless fade is undone for each alone, or for all together, but not for just some of them.
- Whole changes are put back last, in the order written. A cue gets back both its level and its fade
  if it can, or else its level, or else its fade. A light cue's lamps go back together.
- The revised show's `allow` lines are 0, so planning it again only writes a guide.

### The guide
- The guide rounds times outward to whole seconds, and lists a surprise under each scene that it
  touches. A scene that starts at the same time as the next one has no heading.
- It names only the cues that are most behind a surprise. Those are the loudest cue for a loud
  sound, the one that has risen most for a sudden sound, and for light the one whose lamps together
  moved furthest the way that the stage did. The lamps' fades are rounded for that ranking, in a way
  that favors a rise's first step.
- A scene's lines go in order of their printed first time, and then of when each surprise begins,
  which for a bang is when its loud sound does.
- Whether a bang's sudden sound outlasts the bang's line goes by its part in each scene.
- A bang's causes are compared as the guide writes them, so "Drums; Bells" isn't "Bells; Drums".
