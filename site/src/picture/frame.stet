// Works out what the picture shows at a moment of the latest turn. The rules move in whole turns,
// and this fills in the motion between them. Once that's over, the picture stays on the moment of
// the sniff, so what covers the host's nose is what its transcript records.
import math { pi }
import ../rules/air { Cloud, Source, drift, full_strength }
import ../rules/host { Feeling }
import ../rules/room { Casement, Spot, Windows }
import ../rules/scents { Mix, Scent }
import ../rules/turn { Turn, answer, remark }
import ../rules/visit { Visit }
import ./stage { Point, in_air, on_floor }

// The air drifts for this long before the host sniffs it.
pub const drift_time = 1.4s
const drift_seconds = F64(drift_time.ms()) / 1000.0

const answer_delay = 0.35
const answer_seconds = 0.7

// A cloud as it's drawn, which may be between two turns.
pub data Wisp { scent: Scent, source: Source, center: Point, radius: F64, strength: F64 }

// `stepping` and `pouring` rise from 0 to 1 and fall again while the guest does those things.
pub data GuestPose { feet: Point, stepping: F64 = 0.0, pouring: F64 = 0.0, bottles: Mix = Mix {} }

// `since_sniff` is negative while the air is still drifting.
pub data HostPose { nose: Point, smelled: Mix = Mix {}, feeling: Feeling = :idle, since_sniff: F64 }

// `air` and `nose` are the rules' own at the sniff, and `stillness` rises to 1 as the wisps settle
// there.
pub data Frame {
  guest: GuestPose,
  host: HostPose,
  wisps: List<Wisp>,
  air: List<Cloud>,
  nose: Spot,
  stillness: F64,
  openness: List<(Casement, F64)>,
  candle: F64,
}

// `elapsed` is the number of seconds since the latest turn was taken.
pub fn frame_at(visit: Visit, elapsed: F64) -> Frame {
  turn = visit.turns.last() else return opening_frame(visit)
  progress = ease(elapsed / drift_seconds)
  earlier = if visit.turns.size > 1 { visit.turns[visit.turns.size - 2] } else { turn }
  old_nose = in_air(earlier.before.mind.spot())
  Frame {
    guest: guest_pose(turn, progress),
    host: host_pose(turn, old_nose, elapsed),
    wisps: drifting_wisps(turn, old_nose, progress) + answering_wisps(turn, elapsed),
    air: turn.air,
    nose: turn.nose(),
    stillness: ease((elapsed - drift_seconds + 0.15) * 3.0),
    openness: openness(turn.before.windows, turn.after.windows, ease(elapsed * 2.0)),
    candle: 1.0 - (F64(turn.number - 1) + progress) / F64(visit.errand.turns),
  }
}

fn opening_frame(visit: Visit) -> Frame {
  now = visit.now()
  Frame {
    guest: GuestPose { feet: on_floor(now.guest) },
    host: HostPose { nose: in_air(now.mind.spot()), since_sniff: 99.0 },
    wisps: now.air.map(cloud => wisp_of(cloud)),
    air: now.air,
    nose: now.mind.spot(),
    stillness: 1.0,
    openness: openness(now.windows, now.windows, 1.0),
    candle: 1.0,
  }
}

fn guest_pose(turn: Turn, progress: F64) -> GuestPose {
  feet = on_floor(turn.before.guest).blend(on_floor(turn.after.guest), progress)
  swell = min((progress * pi).sin() * 2.0, 1.0)
  match turn.move {
    :say(bottles) => GuestPose { feet, pouring: swell, bottles }
    :walk(_) => GuestPose { feet, stepping: swell }
    :wait | :swing(_) => GuestPose { feet }
  }
}

fn host_pose(turn: Turn, old_nose: Point, elapsed: F64) -> HostPose {
  nose = old_nose.blend(in_air(turn.before.mind.spot()), ease(elapsed * 1.5))
  since_sniff = elapsed - drift_seconds
  if since_sniff < 0.0 { return HostPose { nose, since_sniff } }
  HostPose { nose, smelled: turn.smelled, feeling: turn.reaction.feeling, since_sniff }
}

fn drifting_wisps(turn: Turn, old_nose: Point, progress: F64) -> List<Wisp> {
  (turn.before.air + remark(turn.number, turn.before, turn.move)).map(cloud => {
    // A cloud at full strength has just been let out, unless it was yesterday's last answer.
    start = if cloud.strength < full_strength or cloud.source.turn == 0 {
      wisp_of(cloud)
    } else if cloud.source.speaker == :host {
      sigh(cloud, old_nose)
    } else {
      Wisp { ..wisp_of(cloud), center: in_air(cloud.center) + Point { x: 40.0 }, radius: 4.0 }
    }

    survivor = drift([cloud], turn.after.windows).first().map(later => wisp_of(later))
    start.blend(survivor else Wisp { ..start, strength: 0.0 }, progress)
  })
}

fn answering_wisps(turn: Turn, elapsed: F64) -> List<Wisp> {
  progress = ease((elapsed - drift_seconds - answer_delay) / answer_seconds)
  if progress == 0.0 { return [] }
  nose = in_air(turn.before.mind.spot())
  answer(turn.number, turn.reaction, turn.after.guest).map(cloud => {
    Wisp { ..wisp_of(cloud), center: nose, radius: 4.0 }.blend(sigh(cloud, nose), progress)
  })
}

fn wisp_of(cloud: Cloud) -> Wisp {
  Wisp {
    scent: cloud.scent,
    source: cloud.source,
    center: in_air(cloud.center),
    radius: F64(cloud.radius),
    strength: F64(cloud.strength),
  }
}

// An answer hasn't been smelled yet, so it waits as a small, tight puff beside the trunk.
fn sigh(cloud: Cloud, nose: Point) -> Wisp {
  angle = pi * (1.32 - 0.15 * F64(Int(cloud.scent)))
  center = nose + Point { x: 62.0 * angle.cos(), y: 50.0 * angle.sin() }
  Wisp { ..wisp_of(cloud), center, radius: 34.0 }
}

fn Wisp.blend(self, other: Wisp, share: F64) -> Wisp {
  Wisp {
    ..self,
    center: @center.blend(other.center, share),
    radius: @radius + (other.radius - @radius) * share,
    strength: @strength + (other.strength - @strength) * share,
  }
}

fn openness(before: Windows, after: Windows, progress: F64) -> List<(Casement, F64)> {
  Casement.all.map(window => {
    was = if before.is_open(window) { 1.0 - progress } else { 0.0 }
    (window, was + (if after.is_open(window) { progress } else { 0.0 }))
  })
}

// Starts and ends gently, and stays at 0 before its start and at 1 after its end.
pub fn ease(time: F64) -> F64 {
  share = time.clamp(0.0, 1.0)
  share * share * (3.0 - 2.0 * share)
}
