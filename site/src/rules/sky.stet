// All sixty beads. Once a sky is made, only `advance` and `slip` can change it.
import ./bead { Bead }
import ./brush { Brush }
import ./cling
import ./flock { Flock, are_largest_first, find_flocks, flock_with }
import ./grouping { count_each_flying_bead_once, keep_close, leave_wet_beads_alone, regrouped }
import ./orbit { Motion, tick_seconds, ticks_per_second }
import ./roster { Woman, headcount }
import ./vector { Vector }

const drying_ticks = 7 * ticks_per_second

pub type Sky {
  pub readonly planet_radius: F64,
  pub readonly beads: List<Bead>,
  // A first answer or a slip can't stick until its ink has dried, which gives a slip time to leave
  // its flock. Starting again after straying doesn't wet it.
  pub readonly wet_ticks: List<Size>,
  // The largest comes first.
  pub readonly flocks: List<Flock>,
}
  claim @beads.size == 60 and @wet_ticks.size == 60
  claim count_each_flying_bead_once(@flocks, @beads)
  claim every flock in @flocks { flock.members.size > 0 }
  claim are_largest_first(@flocks)
  claim leave_wet_beads_alone(@flocks, @wet_ticks)
  claim keep_close(@flocks, @beads)

// The first answers dry one after another, so that the knots form gradually.
pub fn Sky.new(planet_radius: F64, starts: [Motion]) -> Sky {
  require starts.size == headcount

  Sky {
    planet_radius,
    beads: starts.map(start => Bead.flying(start)),
    wet_ticks: List.filled_by(headcount, woman => ticks_per_second + woman * 37 % headcount * 5),
    flocks: find_flocks(starts.map(start => some(start)), (_, _) => false),
  }
}

pub fn Sky.motion_of(self, woman: Woman) -> Motion? { @beads[woman].motion() }
pub fn Sky.is_wet(self, woman: Woman) -> Bool { @wet_ticks[woman] > 0 }

pub fn Sky.flock_of(self, woman: Woman) -> read Flock? { flock_with(@flocks, woman) }

// All that acts on her bead, apart from gravity. A rehearsal's `Pose.advanced` adds in this order.
fn Sky.push_on(self, woman: Woman, brush: Brush) -> Vector {
  // That's the brush, and her own flock if she has company.
  claim if @beads[woman] is :flying(motion) {
    shove = brush.push_at(motion.position)
    if @flock_of(woman) is some(flock) and flock.members.size > 1 {
      identical(result, @with_jostles(shove + cling.huddle(motion, flock), motion, flock.members))
    } else {
      identical(result, shove)
    }
  }

  hers = @motion_of(woman) else return Vector {}
  var push = brush.push_at(hers.position)
  if @flock_of(woman) is some(flock) and flock.members.size > 1 {
    push += cling.huddle(hers, flock)
    for other in flock.members {
      if @beads[other] is :flying(theirs) { push += cling.jostle(hers, theirs) }
    }
  }

  push
}

spec fn Sky.with_jostles(self, push: Vector, hers: Motion, others: [Woman]) -> Vector {
  last = others.last() else return push
  so_far = @with_jostles(push, hers, others[..others.size - 1])
  if @beads[last] is :flying(theirs) { so_far + cling.jostle(hers, theirs) } else { so_far }
}

pub fn Sky.advance(edit self, brush: Brush) {
  spec before = old self

  // Every bead takes the same step.
  claim every woman in 0..headcount {
    push = before.push_on(woman, brush)
    identical(@beads[woman], before.beads[woman].advanced(woman, push, @planet_radius))
  }

  // There's no secret help: a bead that nothing touches goes where gravity alone takes it.
  claim every woman in 0..headcount {
    if before.beads[woman] is :flying(was) and @beads[woman] is :flying(now) {
      is_alone = every flock in before.flocks {
        flock.members.size == 1 or not flock.members.has(woman)
      }

      is_clear = not brush.is_down or brush.tip.distance_to(was.position) >= 100.0
      if is_alone and is_clear { identical(now, was.nudged(Vector {}).fallen(tick_seconds)) }
    }
  }

  claim every woman in 0..headcount { @wet_ticks[woman] == max(before.wet_ticks[woman] - 1, 0) }
  claim identical(@flocks, regrouped(@beads, @wet_ticks, before.flocks))
  claim identical(@planet_radius, before.planet_radius)

  @beads = List.filled_by(
    headcount,
    woman => @beads[woman].advanced(woman, @push_on(woman, brush), @planet_radius),
  )
  for edit ticks in @wet_ticks { ticks = max(ticks - 1, 0) }
  @flocks = regrouped(@beads, @wet_ticks, @flocks)
}

// A rounding slip puts an error in the velocity of one woman's bead.
pub fn Sky.slip(edit self, woman: Woman, error: Vector) {
  claim every other in 0..headcount {
    other == woman or identical(@beads[other], old @beads[other])
  }

  claim identical(@motion_of(woman)?.position, old @motion_of(woman)?.position)
  claim identical(@planet_radius, old @planet_radius)

  // Her ink is then wet for seven seconds. A woman who is sharpening has no answer to spoil.
  claim if old @beads[woman] is :flying(was) {
    identical(@motion_of(woman)?.velocity, some(was.velocity + error))
      and @wet_ticks == (old @wet_ticks).with_item_at(woman, 420)
      and identical(@flocks, regrouped(@beads, @wet_ticks, old @flocks))
  } else {
    identical(self, old self)
  }

  motion = @motion_of(woman) else return
  @beads[woman] = :flying(motion.nudged(error))
  @wet_ticks[woman] = drying_ticks
  @flocks = regrouped(@beads, @wet_ticks, @flocks)
}
