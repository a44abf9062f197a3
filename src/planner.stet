// Plans a gentler show.
import ./agenda { Agenda }
import ./departments
import ./light { Rig }
import ./light_desk { LightDesk }
import ./mixer { Mixer }
import ./revision { Adjustment }
import ./search
import ./shows { Show }
import ./sketch { Sketch }
import ./sound_search
import ./survey { Findings, Survey }
import ./timeline { Span }

pub data Plan { as_written: Survey, revised: Show, as_revised: Survey }

// One department's findings in the show as written, and what to do about them.
data Advice { findings: Findings, adjustments: List<Adjustment> }

// `room` is how many products the sketch may keep, which only affects the speed.
pub fn plan(show: Show, mixer: Mixer, room: Int = sketch.usual_room) -> Plan {
  tested claim if succeeds { revision.keeps_the_rules(show, result.revised) }

  ((sound, outline), light) =
    departments.both(() => advise_on_sound(show, mixer, room), () => advise_on_light(show))
  revised = revision.revise(show, List.filled_by(show.cues.size, cue => {
    if show.cues[cue].action is :sound(_) { sound.adjustments[cue] } else { light.adjustments[cue] }
  }))

  // The guide comes from measuring the revised show afresh, and not from the search's readings.
  (heard, seen) = departments.both(
    () => survey.of_sound_in(revised, mixer, outline.spans_to_measure(mixer, revised)),
    () => survey.of_light(revised, Rig(revised)),
  )

  Plan {
    as_written: Survey { sound: sound.findings, light: light.findings },
    revised,
    as_revised: Survey { sound: heard, light: seen },
  }
}

fn advise_on_sound(show: Show, mixer: Mixer, room: Int) -> (Advice, Sketch) {
  (findings, outline) = study_sound(show, mixer, room)
  adjustments = sound_search.run(show, mixer, outline)
  (Advice { findings, adjustments }, outline)
}

// The exact energies are freed before the search begins.
fn study_sound(show: Show, mixer: Mixer, room: Int) -> (Findings, Sketch) {
  (mixed, outline) = sketch.make(show, mixer, room)
  (survey.of_mix(show, mixer, mixed, survey.pieces_of(show)), outline)
}

fn advise_on_light(show: Show) -> Advice {
  rig = Rig(show)
  findings = survey.of_light(show, rig)
  turns = Agenda(show, :light, _ => Span { start: 0, end: 0 })  // They're taken one at a time.
  Advice { findings, adjustments: search.run(turns, LightDesk(show, rig)) }
}
