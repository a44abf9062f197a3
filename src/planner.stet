// Plans a gentler show. No sound cue changes a reading of the light, or the other way round, so
// each department is searched by itself.
import ./light_desk { LightDesk }
import ./revision
import ./search
import ./shows { Show }
import ./sound_desk { SoundDesk }
import ./survey { Survey }

// Returns the revised show, given a survey of the show as written.
pub fn plan(show: Show, survey: Survey) -> Show {
  claim revision.keeps_the_rules(show, result)

  for_sound = search.run(show, :sound, SoundDesk(show, survey.mixer, survey.measurement.sound))
  for_light = search.run(show, :light, LightDesk(show, survey.rig))
  revision.revise(show, List.filled_by(show.cues.size, cue => {
    if show.cues[cue].action is :sound(_) { for_sound[cue] } else { for_light[cue] }
  }))
}
