// The clouds in the room: how they drift and fade, and what a nose makes of them. It's all in whole
// numbers, so the same moves always lead to the same air.
import json { Json }
import ./room { Casement, Spot, Windows }
import ./scents { Mix, Scent }

// A scent is strong enough to be interpreted at this level and above.
pub const threshold = 20

pub const full_strength = 100

// A cloud that's weaker than this has gone.
const faintest = 5

const first_radius = 150
const widest_radius = 300
const spread = 25

// Each turn, an open window drags every cloud this far, and leaves this percentage of it.
const draft_pull = 60
const draft_keeps = 70

pub type Strength = Int where 0 <= it <= full_strength
pub type Radius = Int where first_radius <= it <= widest_radius

// `pace` is a percentage of each scent's speed. The host only sighs its answers, which is why the
// heavy ones hang about its own nose.
pub table Speaker | pace: u8 {
  guest           | 100
  host            | 40
}

pub Speaker is Json

// Who let a cloud out, and on which turn. Turn 0 is yesterday.
pub data Source { speaker: Speaker, turn: Int }

pub data Cloud {
  scent: Scent,
  source: Source,
  center: Spot,
  goal: Spot,
  radius: Radius = first_radius,
  strength: Strength = full_strength,
}

// A cloud of "not" that has lasted the night. It has no scent, goal or turn of its own, so nothing
// else can be carried over, even by a save.
pub data Remnant { speaker: Speaker, center: Spot, radius: Radius, strength: Strength }
pub Remnant is Json

// All that the night leaves of the air.
pub fn remnants(air: [Cloud]) -> List<Remnant> {
  air.filter(cloud => cloud.scent == :denial).map(cloud => Remnant {
    speaker: cloud.source.speaker,
    center: cloud.center,
    radius: cloud.radius,
    strength: cloud.strength,
  })
}

// Each has stopped travelling, since it's already at its goal.
pub fn clouds_of(carried: [Remnant]) -> List<Cloud> {
  carried.map(remnant => Cloud {
    scent: :denial,
    source: Source { speaker: remnant.speaker, turn: 0 },
    center: remnant.center,
    goal: remnant.center,
    radius: remnant.radius,
    strength: remnant.strength,
  })
}

// One new cloud for each scent, which will drift to where the listener is standing now.
pub fn uncork(mix: Mix, source: Source, from: Spot, to: Spot) -> List<Cloud> {
  claim every scent: Scent { mix.has(scent) == result.any(cloud => cloud.scent == scent) }
  claim every cloud in result { cloud.source == source and cloud.center == from }
  claim result.size == mix.size()

  // The host's clouds start out as strong and as wide as the guest's.
  claim every cloud in result {
    cloud.strength == 100 and cloud.radius == 150 and cloud.goal == to
  }

  mix.scents().map(scent => Cloud { scent, source, center: from, goal: to })
}

// The same cloud, a turn later.
pub fn Cloud.drifted(self, windows: Windows) -> Cloud {
  claim result.scent == @scent and result.source == @source
  claim result.strength < @strength or result.strength == 0

  // It fades at its scent's rate, whoever let it out, and each open window takes three tenths more.
  spec faded = @strength * @scent.keeps / 100
  claim result.strength == match (windows.is_left_open, windows.is_right_open) {
    (false, false) => faded
    (true, true) => faded * 7 / 10 * 7 / 10
    else => faded * 7 / 10
  }

  claim result.radius == min(@radius + 25, 300)

  speed = u16(Int(@scent.speed) * @source.speaker.pace / 100)
  var cloud = Cloud {
    ..self,
    center: @center.toward(@goal, speed),
    radius: min(@radius + spread, widest_radius),
    strength: @strength * @scent.keeps / 100,
  }

  if windows.is_left_open { cloud = cloud.drawn_to(:left) }
  if windows.is_right_open { cloud = cloud.drawn_to(:right) }
  cloud
}

// A cloud that has stopped never sets off again, and only a window moves it.
pub proof fn stays_stopped(cloud: Cloud, windows: Windows) {
  require cloud.goal == cloud.center
  claim cloud.drifted(windows).goal == cloud.drifted(windows).center
  claim if windows == Windows {} { cloud.drifted(windows).center == cloud.center }
}

// The goal moves too, or the cloud would fight its way back against the draft.
fn Cloud.drawn_to(self, window: Casement) -> Cloud {
  Cloud {
    ..self,
    center: @center.toward(window.spot(), draft_pull),
    goal: @goal.toward(window.spot(), draft_pull),
    strength: @strength * draft_keeps / 100,
  }
}

// The air, a turn later.
pub fn drift(air: [Cloud], windows: Windows) -> List<Cloud> {
  // A cloud stays until it has faded away, and none appears from nowhere.
  claim every cloud in air {
    if cloud.drifted(windows).strength >= faintest { result.has(cloud.drifted(windows)) }
  }

  claim every later in result {
    any cloud in air { later == cloud.drifted(windows) }
  }

  // It has faded away once it's below 5, and until then it's there just once.
  claim result == air.map(cloud => cloud.drifted(windows)).filter(cloud => cloud.strength >= 5)

  air.map(cloud => cloud.drifted(windows)).filter(cloud => cloud.strength >= faintest)
}

// A cloud is at its full strength in the middle, and thins out to nothing at its edge.
pub fn Cloud.level_at(self, spot: Spot) -> Strength {
  claim result <= @strength
  claim if @center.distance_squared(spot) >= @radius * @radius { result == 0 }
  claim if spot == @center { result == @strength }

  // In between, it loses the square of the share of the way to the edge, rounded against it.
  spec away = @center.distance_squared(spot)
  spec reach = @radius * @radius
  claim if away < reach { result == @strength * (reach - away) / reach }

  // So it can be smelled well away from its middle: halfway out, three quarters of it is left.
  claim if 4 * away <= reach { result >= @strength * 3 / 4 }

  edge = @radius * @radius
  @strength * max(edge - @center.distance_squared(spot), 0) / edge
}

// A cloud never smells weaker from nearer its middle.
pub proof fn nearer_is_no_weaker(cloud: Cloud, near: Spot, far: Spot) {
  require cloud.center.distance_squared(near) <= cloud.center.distance_squared(far)
  claim cloud.level_at(near) >= cloud.level_at(far)
}

// Clouds of the same scent add up, whoever let them out and however long ago.
pub fn level(air: [Cloud], scent: Scent, spot: Spot) -> Int {
  claim result == air.filter(cloud => cloud.scent == scent).sum(cloud => Int(cloud.level_at(spot)))

  air.sum(cloud => if cloud.scent == scent { Int(cloud.level_at(spot)) } else { 0 })
}

// The host's nose has no way to tell its own cloud from the guest's, or an old one from a new one.
pub proof fn source_makes_no_difference(cloud: Cloud, source: Source, spot: Spot) {
  claim Cloud { ..cloud, source }.level_at(spot) == cloud.level_at(spot)
}

// The scents that are strong enough at a spot.
pub fn smell(air: [Cloud], spot: Spot) -> Mix {
  claim every scent: Scent { result.has(scent) == (level(air, scent, spot) >= 20) }

  // Nothing is smelled unless a cloud of it reaches the spot.
  claim every scent: Scent {
    if result.has(scent) {
      any cloud in air {
        cloud.scent == scent and cloud.center.distance_squared(spot) < cloud.radius * cloud.radius
      }
    }
  }

  // A cloud that's strong enough is never overlooked, even if it's the host's own.
  claim every cloud in air {
    if cloud.level_at(spot) >= threshold { result.has(cloud.scent) }
  }

  Mix.of(Scent.all.filter(scent => level(air, scent, spot) >= threshold))
}

// Where the scent at a spot came from, with the strongest cloud first.
pub fn sources(air: [Cloud], scent: Scent, spot: Spot) -> List<Source> {
  claim result.is_empty() == (level(air, scent, spot) == 0)
  claim if result.first() is some(blamed) {
    any cloud in air {
      cloud.scent == scent and cloud.source == blamed and every other in air {
        other.scent != scent or other.level_at(spot) <= cloud.level_at(spot)
      }
    }
  }

  reaching = air.filter(cloud => cloud.scent == scent and cloud.level_at(spot) > 0)
  ranked = reaching.sorted_by(cloud => -cloud.level_at(spot))
  prove if ranked.size > 0 { air.has(ranked[0]) and ranked[0].scent == scent }

  ranked.map(cloud => cloud.source)
}
