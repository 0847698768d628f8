// One try at a mission, from launch to splashdown.
import random { Rng }
import ./brush { Brush }
import ./mission { Mission }
import ./orbit { ticks_per_second }
import ./roster { headcount }
import ./sky { Sky }
import ./vector { polar }

pub type Outcome = in_flight | home | too_late

pub type Flight {
  pub readonly mission: Mission,
  pub readonly sky: Sky,
  pub readonly tick: Size,
  rng: Rng,
}
  claim @tick <= @mission.seconds * 60

// The page never passes a `shuffle`. Tests do, to try a mission with other slips and scatterings.
pub fn Flight.new(mission: Mission, shuffle: Int = 0) -> Flight {
  var rng = random.stream(1962 + shuffle, Int(mission))
  sky = Sky(mission.planet_radius, mission.starts(edit rng))
  Flight { mission, sky, tick: 0, rng }
}

// How many beads are in the largest flock.
pub fn Flight.agreed(self) -> Int {
  claim every flock in @sky.flocks { flock.members.size <= result }
  claim result == 0 or any flock in @sky.flocks { flock.members.size == result }

  @sky.flocks.first()?.members.size else 0
}

pub fn Flight.ticks_left(self) -> Int { @mission.seconds * ticks_per_second - @tick }
pub fn Flight.seconds_left(self) -> Int { @ticks_left().ceil_div(ticks_per_second) }

pub fn Flight.outcome(self) -> Outcome {
  claim (result == :home) == any flock in @sky.flocks { flock.members.size >= @mission.goal }

  // No win is padded with a bead that has strayed, or with the same bead twice.
  claim if result == :home {
    winners = @sky.flocks[0].members
    winners.size >= @mission.goal and every woman in winners {
      @sky.beads[woman] is :flying(_) and winners.count_of(woman) == 1
    }
  }

  claim if result == :in_flight { @tick < @mission.seconds * 60 }
  claim if result == :too_late { @tick == @mission.seconds * 60 }

  if @agreed() >= @mission.goal { return :home }
  if @ticks_left() == 0 { :too_late } else { :in_flight }
}

pub fn Flight.advance(edit self, brush: Brush) {
  claim if old @outcome() == :in_flight {
    @tick == old @tick + 1
  } else {
    identical(self, old self)
  }

  if @outcome() != :in_flight { return }
  @tick += 1
  @sky.advance(brush)

  // A slip never takes away a win that has just been earned.
  is_slip_due = @tick % (@mission.slip_seconds * ticks_per_second) == 0
  if is_slip_due and @outcome() == :in_flight { slip(edit @sky, edit @rng) }
}

// Who slips, and by how much, is pure chance. The error is mostly in her bead's speed.
fn slip(edit sky: Sky, edit rng: Rng) {
  woman = rng.below(headcount)
  size = (4.5 + 2.5 * rng.float()) * (if rng.chance(0.5) { 1.0 } else { -1.0 })
  slant = rng.float() - 0.5
  motion = sky.motion_of(woman) else return
  sky.slip(woman, polar(motion.velocity.angle() + slant, size))
}
