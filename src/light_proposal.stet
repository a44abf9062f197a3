// Works out what revising some light cues would do to the rig, before it's decided to keep that.
import ./courses { Change, Corner }
import ./light { Ramp, Replacement, Rig }
import ./shows { Move }

// A change to some cues that the rig hasn't yet taken on. It changes nothing from the moment `end`.
pub type Proposal {
  pub readonly ramps: List<Replacement>,
  change: Change,
  pub readonly end: Int = 0,
}

pub fn Proposal.new() -> Proposal { Proposal { ramps: [], change: Change() } }

pub fn Proposal.clear(edit self) {
  @ramps.clear()
  @change.clear()
  @end = 0
}

pub fn Proposal.is_empty(self) -> Bool { @ramps.is_empty() }

pub fn Proposal.corners(edit self) -> edit [Corner] { @change.finish() }

// Adds the change to a cue's moves that `revise` gives, from a move's number and the time until its
// lamp's next cue or the show's end. A proposal may change each lamp only once.
pub fn Proposal.add(edit self, rig: Rig, cue: Int, revise: fn(Int, Int) -> Move) {
  for number, first in rig.cue_ramps[cue] {
    track = rig.tracks[first.lamp]
    var id = first, was = track.ramps[id.ramp]
    move = revise(number, was.stop - was.start)
    var now = Ramp { ..was, to: light.millionths(track.lux, move.level), fade: i32(move.fade) }
    if now.to == was.to and now.fade == was.fade { continue }
    loop {
      light.swap_ramp(edit @change, was, now)
      @ramps.push(Replacement { id, ramp: now })
      end = if now.to == was.to { min(max(was.end(), now.end()), now.stop) } else { now.stop }
      @end = max(@end, end)
      id.ramp += 1
      from = now.last_level()
      was = track.ramps.get(id.ramp) else break
      if from == was.from { break }
      now = Ramp { ..was, from }
    }
  }
}

// The moment by which a cue no longer affects the output. Each ramp starts from where the one
// before left the lamp, so a change carries on until a later ramp gets all the way to its level.
pub fn end_of_effect(rig: Rig, cue: Int) -> Int {
  var end = 0
  for id in rig.cue_ramps[cue] {
    ramps = rig.tracks[id.lamp].ramps[..]
    arrived = ramps.get(ramps[id.ramp].next_finished) else return rig.length
    end = max(end, arrived.end())
  }

  end
}
