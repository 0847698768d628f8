// A copy of one flock, flown ahead bead by bead as the sky would fly it if nothing disturbed it.
import ./bead { is_in_sky }
import ./cling
import ./flock { Flock, measured }
import ./orbit { Motion, tick_seconds }
import ./sky { Sky }

// A flock at one tick, with a motion for each member.
data Pose { flock: Flock, beads: List<Motion> }

// `poses` has each tick that's been asked for so far, so several strays can share one rehearsal.
pub type Rehearsal { poses: List<Pose>, wet_ticks: Int, planet_radius: F64 }

pub fn Rehearsal.new(flock: Flock, sky: Sky) -> Rehearsal {
  Rehearsal {
    poses: [Pose { flock, beads: flock.members.filter_map(woman => sky.motion_of(woman)) }],
    wet_ticks: sky.wet_ticks[flock.members[0]],
    planet_radius: sky.planet_radius,
  }
}

// The tick at which two flocks stick, if that's by `last_tick` and before either loses a bead.
pub fn Rehearsal.meeting(edit self, take other: Rehearsal, last_tick: Int) -> Int? {
  for tick in max(1, max(@wet_ticks, other.wet_ticks))..=last_tick {
    if not other.fly_to(tick) or not @fly_to(tick) { return none }
    if @poses[tick].sticks_to(other.poses[tick]) { return tick }
  }

  none
}

// Returns false if a bead is lost on the way.
fn Rehearsal.fly_to(edit self, tick: Int) -> Bool {
  while @poses.size <= tick {
    next = @poses[@poses.size - 1].advanced()
    if not next.beads.all(bead => is_in_sky(bead.position, @planet_radius)) { return false }
    @poses.push(next)
  }

  true
}

// This runs hundreds of times a frame, so it takes each pair once, and only if they overlap.
fn Pose.advanced(self) -> Pose {
  var pushes = @beads.map(bead => cling.huddle(bead, @flock))
  for one, hers in @beads {
    for other in one + 1..@beads.size {
      if not cling.are_touching(hers, @beads[other]) { continue }
      push = cling.jostle(hers, @beads[other])
      pushes[one] += push
      pushes[other] -= push
    }
  }

  beads = List.filled_by(
    @beads.size,
    one => @beads[one].nudged(pushes[one] * tick_seconds).fallen(tick_seconds),
  )
  Pose { flock: measured(@flock.members, beads), beads }
}

fn Pose.sticks_to(self, other: Pose) -> Bool {
  @beads.any(
    hers => other.beads.any(theirs => cling.stick(hers, @flock.motion, theirs, other.flock.motion))
  )
}
