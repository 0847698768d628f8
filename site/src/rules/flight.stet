// One try at a mission, from launch to splashdown.
import random { Rng }
import ./brush { Brush }
import ./mission { Mission }
import ./orbit { ticks_per_second }
import ./orders { Orders }
import ./sky { Sky }
import ./slip { Slip, draw_slip }

pub type Outcome = in_flight | home | too_late

pub type Flight {
  pub readonly orders: Orders,
  pub readonly sky: Sky,
  pub readonly tick: Size,
  rng: Rng,
}
  claim @tick <= @orders.seconds * 60

// The page never passes a `shuffle`. Tests do, to try a mission with other slips and scatterings.
pub fn Flight.new(orders: Orders, shuffle: Int = 0) -> Flight {
  claim identical(result.orders, orders) and result.tick == 0
  claim identical(result.sky.planet_radius, orders.planet.radius)

  var rng = random.stream(1962 + shuffle, orders.stream)
  sky = Sky(orders.planet.radius, orders.starts(edit rng))
  Flight { orders, sky, tick: 0, rng }
}

// How many beads are in the largest flock.
pub fn Flight.agreed(self) -> Int {
  claim every flock in @sky.flocks { flock.members.size <= result }
  claim result == 0 or any flock in @sky.flocks { flock.members.size == result }

  @sky.flocks.first()?.members.size else 0
}

pub fn Flight.ticks_left(self) -> Int { @orders.seconds * ticks_per_second - @tick }
pub fn Flight.seconds_left(self) -> Int { @ticks_left().ceil_div(ticks_per_second) }

pub fn Flight.outcome(self) -> Outcome {
  claim (result == :home) == any flock in @sky.flocks { flock.members.size >= @orders.goal }

  // No win is padded with a bead that has strayed, or with the same bead twice.
  claim if result == :home {
    winners = @sky.flocks[0].members
    winners.size >= @orders.goal and every woman in winners {
      @sky.beads[woman] is :flying(_) and winners.count_of(woman) == 1
    }
  }

  claim if result == :in_flight { @tick < @orders.seconds * 60 }
  claim if result == :too_late { @tick == @orders.seconds * 60 }

  if @agreed() >= @orders.goal { return :home }
  if @ticks_left() == 0 { :too_late } else { :in_flight }
}

pub fn Flight.advance(edit self, brush: Brush) {
  spec before = old self

  claim if before.outcome() == :in_flight {
    @tick == before.tick + 1 and identical(@orders, before.orders)
  } else {
    identical(self, before)
  }

  // There's no secret help: the sky takes one step, with the brush that was given. Then comes the
  // next slip if one is owed, and nothing else.
  claim if before.outcome() == :in_flight {
    stepped = after_step(before.sky, brush)
    (slip, rest) = next_slip(before.rng)
    if is_slip_owed(@orders, @tick, stepped) {
      identical(@sky, after_slip(stepped, slip)) and identical(@rng, rest)
    } else {
      identical(@sky, stepped) and identical(@rng, before.rng)
    }
  }

  if @outcome() != :in_flight { return }
  @tick += 1
  @sky.advance(brush)

  // A slip never takes away a win that has just been earned.
  is_slip_due = @tick % (@orders.slip_seconds * ticks_per_second) == 0
  if not is_slip_due or @outcome() != :in_flight { return }
  slip = draw_slip(edit @rng)
  motion = @sky.motion_of(slip.woman) else return
  @sky.slip(slip.woman, slip.error_in(motion.velocity))
}

// Slips keep their beat until the mission is won or its time is up.
spec fn is_slip_owed(orders: Orders, tick: Int, sky: Sky) -> Bool {
  tick % (orders.slip_seconds * 60) == 0
    and tick < orders.seconds * 60
    and every flock in sky.flocks { flock.members.size < orders.goal }
}

// A claim can't call what edits a value, so it calls these three, which work on copies. The code
// mustn't share them, or a mistake in one would be in the claim too.
fn after_step(take sky: Sky, brush: Brush) -> Sky {
  sky.advance(brush)
  sky
}

fn next_slip(take rng: Rng) -> (Slip, Rng) {
  slip = draw_slip(edit rng)
  (slip, rng)
}

fn after_slip(take sky: Sky, slip: Slip) -> Sky {
  if sky.motion_of(slip.woman) is some(motion) {
    sky.slip(slip.woman, slip.error_in(motion.velocity))
  }

  sky
}

// This shows the prover that there is such a thing as a flight.
pub spec fn any_flight() -> Flight { Flight(Mission.earth.orders()) }
