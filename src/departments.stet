// No sound cue changes a reading of the light, or the other way round, so the two departments can
// be worked on at the same time.
import cores
import tasks

// The sound stays in main's task, since only that one can read files on several cores.
pub inline fn both<S, L: Copy + Owned, E>(
  for_sound: fn() -> S fails E,
  for_light: pure fn() -> L,
) -> (S, L) fails E {
  (heard, seen) = tasks.all(() => for_sound(), () => cores.compute(() => for_light()))
  (heard, seen else panic("only the sound's failure cancels the light"))
}
