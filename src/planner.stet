// Plans a gentler show. No sound cue changes a reading of the light, or the other way round, so
// each department is searched by itself.
import ./light { Rig }
import ./light_desk { LightDesk }
import ./mixer { Mixer }
import ./revision
import ./search
import ./shows { Show }
import ./sketch { Sketch }
import ./sound_desk { SoundDesk }

// Returns the revised show.
pub fn plan(show: Show, mixer: Mixer, sketch: Sketch) -> Show {
  claim if succeeds { revision.keeps_the_rules(show, result) }

  for_sound = search.run(show, :sound, SoundDesk(show, mixer, sketch))
  for_light = search.run(show, :light, LightDesk(show, Rig(show)))
  revision.revise(show, List.filled_by(show.cues.size, cue => {
    if show.cues[cue].action is :sound(_) { for_sound[cue] } else { for_light[cue] }
  }))
}
