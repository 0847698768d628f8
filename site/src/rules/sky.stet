// All sixty beads. Once a sky is made, only `advance` and `slip` can change it.
import ./bead { Bead }
import ./brush { Brush }
import ./cling
import ./flock { Flock, find_flocks, mean }
import ./orbit { Motion, tick_seconds, ticks_per_second }
import ./roster { Woman, headcount }
import ./vector { Vector }

const drying_ticks = 7 * ticks_per_second

pub type Sky {
  pub readonly planet_radius: F64,
  pub readonly beads: List<Bead>,
  // A new answer can't stick until its ink has dried, which gives a slip time to leave its flock.
  pub readonly wet_ticks: List<Size>,
  // The largest comes first, and that one is "the flock" to the player.
  pub readonly flocks: List<Flock>,
}
  claim @beads.size == 60 and @wet_ticks.size == 60

// The first answers dry one after another, so that the knots form gradually.
pub fn Sky.new(planet_radius: F64, starts: [Motion]) -> Sky {
  require starts.size == headcount

  Sky {
    planet_radius,
    beads: starts.map(start => Bead.flying(start)),
    wet_ticks: List.filled_by(headcount, woman => ticks_per_second + woman * 37 % headcount * 5),
    flocks: find_flocks(starts.map(start => some(start)), (_, _) => false),
  }
}

pub fn Sky.motion_of(self, woman: Woman) -> Motion? { @beads[woman].motion() }
pub fn Sky.is_wet(self, woman: Woman) -> Bool { @wet_ticks[woman] > 0 }

pub fn Sky.flock_of(self, woman: Woman) -> read Flock? {
  @flocks.first_where(flock => flock.members.has(woman))
}

// It takes a gentle meeting to stick, and then it lasts until the two are pulled well apart.
fn Sky.are_stuck(self, one: Woman, other: Woman) -> Bool {
  :flying(hers) = @beads[one] else return false
  :flying(theirs) = @beads[other] else return false
  if @is_wet(one) or @is_wet(other) or cling.are_parted(hers, theirs) { return false }
  if @flock_of(one) is some(flock) and flock.members.has(other) { return true }
  cling.stick(hers, @flock_motion(one) else hers, theirs, @flock_motion(other) else theirs)
}

// How her flock is moving as a whole. While regrouping, the flock's own `motion` is out of date.
fn Sky.flock_motion(self, woman: Woman) -> Motion? {
  flock = try @flock_of(woman)
  mean(flock.members.filter_map(member => @motion_of(member)))
}

// All that acts on her bead, apart from gravity.
fn Sky.push_on(self, woman: Woman, brush: Brush) -> Vector {
  hers = @motion_of(woman) else return Vector {}
  var push = brush.push_at(hers.position)
  if @flock_of(woman) is some(flock) and flock.members.size > 1 {
    push += cling.huddle(hers, flock)
    for other in flock.members {
      if @beads[other] is :flying(theirs) { push += cling.jostle(hers, theirs) }
    }
  }

  push
}

pub fn Sky.advance(edit self, brush: Brush) {
  spec before = old self

  // Every bead takes the same step.
  claim every woman in 0..headcount {
    push = before.push_on(woman, brush)
    identical(@beads[woman], before.beads[woman].advanced(woman, push, @planet_radius))
  }

  // There's no secret help: a bead that nothing touches goes where gravity alone takes it.
  claim every woman in 0..headcount {
    if before.beads[woman] is :flying(was) and @beads[woman] is :flying(now) {
      is_alone = every flock in before.flocks {
        flock.members.size == 1 or not flock.members.has(woman)
      }

      is_clear = not brush.is_down or brush.tip.distance_to(was.position) >= 100.0
      if is_alone and is_clear { identical(now, was.nudged(Vector {}).fallen(tick_seconds)) }
    }
  }

  @beads = List.filled_by(
    headcount,
    woman => @beads[woman].advanced(woman, @push_on(woman, brush), @planet_radius),
  )
  for edit ticks in @wet_ticks { ticks = max(ticks - 1, 0) }
  @regroup()
}

// A rounding slip puts an error in the velocity of one woman's bead.
pub fn Sky.slip(edit self, woman: Woman, error: Vector) {
  claim every other in 0..headcount {
    other == woman or identical(@beads[other], old @beads[other])
  }

  claim identical(@motion_of(woman)?.position, old @motion_of(woman)?.position)

  motion = @motion_of(woman) else return
  @beads[woman] = :flying(motion.nudged(error))
  @wet_ticks[woman] = drying_ticks
  @regroup()
}

fn Sky.regroup(edit self) {
  @flocks = find_flocks(@beads.map(bead => bead.motion()), (one, other) => @are_stuck(one, other))
}
