# Notes

## Open questions
- **May the crew's own cue dim a safety lamp?** For now, yes. The planner never touches a safety
  lamp, so it does just what the running order says, even if that's to go down.
- **What are the limits measured in?** The spec doesn't say. Sound is in dB relative to the files'
  full scale, since the program can't know the amplifier's setting, and light is in lux.

## Rules that must always hold
1. Every peak, and the time given for it, is exactly what a plain scan finds.
2. Cues that overlap are measured together, as the audience hears and sees them.
3. No cue is added, dropped, reordered or moved in time.
4. A safety lamp is never dimmer than the crew wrote it, at any moment, not even by a slower fade.
5. A proposal only lowers a level or lengthens a fade, and never by more than the crew allows.
6. Every moment that's still over a limit in the revised show is in the audience guide.
