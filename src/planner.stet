// Plans a gentler show.
import cores
import ./agenda { Agenda }
import ./light { Rig }
import ./light_desk { LightDesk }
import ./mixer { Mixer }
import ./revision { Adjustment }
import ./search
import ./shared_agenda { Turns }
import ./shows { Show }
import ./sketch { Sketch }
import ./sound_search { Team }
import ./survey { Survey }
import ./timeline { Span }

pub data Plan { as_written: Survey, revised: Show, as_revised: Survey }

// `room` is how many products the sketch may keep, which only affects the speed.
pub fn plan(show: Show, mixer: Mixer, room: Int = sketch.usual_room) -> Plan {
  claim if succeeds { revision.keeps_the_rules(show, result.revised) }

  (as_written, outline) = study(show, mixer, room)
  revised = revision.revise(show, find_adjustments(show, mixer, outline))

  // All of the revised show is mixed afresh, so that no slip in an estimate can cost a warning.
  as_revised = Survey(revised, mixer)
  Plan { as_written, revised, as_revised }
}

// The exact energies are freed before the search begins.
fn study(show: Show, mixer: Mixer, room: Int) -> (Survey, Sketch) {
  (mixed, outline) = sketch.make(show, mixer, room)
  found = Survey.of_mix(show, mixer, mixed, (faders, moments) => {
    outline.loudest_cues(mixer, faders, moments)
  })

  (found, outline)
}

// No sound cue changes a reading of the light, or the other way round, so the two departments are
// searched at the same time. One core searches the light, and then joins the rest on the sound.
fn find_adjustments(show: Show, mixer: Mixer, take outline: Sketch) -> List<Adjustment> {
  team = Team(show, mixer)
  (for_sound, for_light) = with Turns = team.shared_agenda() {
    by_core = cores.map(team.members, core => {
      var found = List<Adjustment>()
      if core == 0 {
        found = search_light(show)
        Turns.allow_pauses()
      }

      team.join(outline)
      found
    })

    (team.finish(outline), by_core[0])
  }

  List.filled_by(show.cues.size, cue => {
    if show.cues[cue].action is :light(_) { for_light[cue] } else { for_sound[cue] }
  })
}

fn search_light(show: Show) -> List<Adjustment> {
  turns = Agenda(show, :light, _ => Span { start: 0, end: 0 })  // They're taken one at a time.
  search.run(turns, LightDesk(show, Rig(show)))
}
