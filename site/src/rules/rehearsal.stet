// Flies copies of two flocks ahead, bead by bead, just as the sky would if nothing disturbed them.
import ./bead { is_in_sky }
import ./cling
import ./flock { Flock, measured }
import ./orbit { Motion, tick_seconds }
import ./sky { Sky }

// A flock at one tick, with a motion for each member.
data Pose { flock: Flock, beads: List<Motion> }

// The ticks that a flock has been flown ahead so far. Keeping one between strays and between frames
// saves flying them again, and never changes an answer.
pub type Rehearsal { poses: List<Pose> }

pub fn Rehearsal.new() -> Rehearsal { Rehearsal { poses: [] } }

// The tick at which a stray sticks to the ringed flock, if that's by `last_tick` and before either
// loses a bead.
pub fn Rehearsal.meeting(edit self, stray: Flock, ringed: Flock, sky: Sky, last_tick: Int) -> Int? {
  var other = Rehearsal()
  @start_from(ringed, sky)
  other.start_from(stray, sky)

  wet_ticks = max(sky.wet_ticks[ringed.members[0]], sky.wet_ticks[stray.members[0]])
  for tick in max(wet_ticks, 1)..=last_tick {
    if not other.fly_to(tick, sky) or not @fly_to(tick, sky) { return none }
    if @poses[tick].sticks_to(other.poses[tick]) { return tick }
  }

  none
}

// The ticks ahead are only kept if the flock has gone exactly as it was rehearsed.
fn Rehearsal.start_from(edit self, flock: Flock, sky: Sky) {
  now = Pose { flock, beads: flock.members.filter_map(woman => sky.motion_of(woman)) }
  if @poses.find(now) is some(tick) { @poses.remove_range(0, tick) } else { @poses = [now] }
}

// Returns false if a bead is lost on the way.
fn Rehearsal.fly_to(edit self, tick: Int, sky: Sky) -> Bool {
  while @poses.size <= tick {
    next = @poses[@poses.size - 1].advanced()
    if not next.beads.all(bead => is_in_sky(bead.position, sky.planet_radius)) { return false }
    @poses.push(next)
  }

  true
}

// This can run hundreds of times a frame, so it takes each pair once, and only if they overlap.
//
// It has to add up each bead's push in the order that `Sky.push_on` does: the huddle, and then the
// jostles by rising member. Any other order rounds differently, and the sky would part from it.
fn Pose.advanced(self) -> Pose {
  var pushes = @beads.map(bead => cling.huddle(bead, @flock))
  for one, hers in @beads {
    for other in one + 1..@beads.size {
      if not cling.are_touching(hers, @beads[other]) { continue }
      push = cling.jostle(hers, @beads[other])
      pushes[one] += push
      pushes[other] -= push
    }
  }

  beads = List.filled_by(
    @beads.size,
    one => @beads[one].nudged(pushes[one] * tick_seconds).fallen(tick_seconds),
  )
  Pose { flock: measured(@flock.members, beads), beads }
}

fn Pose.sticks_to(self, other: Pose) -> Bool {
  @beads.any(
    hers => other.beads.any(theirs => cling.stick(hers, @flock.motion, theirs, other.flock.motion))
  )
}
