// Sorts a sky's beads into flocks again, once they've moved. It takes the sky's parts, since they
// aren't a whole Sky until the flocks have caught up with the beads.
import ./bead { Bead }
import ./cling
import ./flock { Flock, are_largest_first, find_flocks, flock_with, mean, times_counted }
import ./orbit { Motion }
import ./roster { Woman, headcount }

// A bead that has strayed isn't counted at all.
pub spec fn count_each_flying_bead_once(flocks: [Flock], beads: [Bead]) -> Bool {
  beads.size == headcount and every woman in 0..headcount {
    times_counted(flocks, woman) == (if beads[woman] is :flying(_) { 1 } else { 0 })
  }
}

pub spec fn leave_wet_beads_alone(flocks: [Flock], wet_ticks: [Size]) -> Bool {
  wet_ticks.size == headcount and every flock in flocks {
    flock.members.size == 1 or every woman in flock.members { wet_ticks[woman] == 0 }
  }
}

// Nobody is counted with a flock from afar.
pub spec fn keep_close(flocks: [Flock], beads: [Bead]) -> Bool {
  beads.size == headcount and every flock in flocks {
    flock.members.size == 1 or every one in flock.members {
      any other in flock.members {
        other != one
          and (are_close(beads[one], beads[other]) or are_close(beads[other], beads[one]))
      }
    }
  }
}

spec fn are_close(one: Bead, other: Bead) -> Bool {
  (:flying(hers), :flying(theirs)) = (one, other) else return false
  (x, y) = (hers.position.x - theirs.position.x, hers.position.y - theirs.position.y)
  x * x + y * y < 52.0 * 52.0
}

// Two dry beads touch, and their `earlier` flocks keep pace. That's asked from both sides, since
// it's only tested that the two sides round alike.
spec fn travel_together(
  beads: [Bead],
  wet_ticks: [Size],
  earlier: [Flock],
  one: Woman,
  other: Woman,
) -> Bool {
  require beads.size == headcount, wet_ticks.size == headcount

  :flying(hers) = beads[one] else return false
  :flying(theirs) = beads[other] else return false
  her_flock = flock_motion(beads, earlier, one) else hers
  their_flock = flock_motion(beads, earlier, other) else theirs
  wet_ticks[one] == 0
    and wet_ticks[other] == 0
    and cling.stick(hers, her_flock, theirs, their_flock)
    and cling.stick(theirs, their_flock, hers, her_flock)
}

pub spec fn join_fellow_travelers(
  flocks: [Flock],
  beads: [Bead],
  wet_ticks: [Size],
  earlier: [Flock],
) -> Bool {
  require beads.size == headcount, wet_ticks.size == headcount

  every flock in flocks {
    every one in flock.members {
      every other in 0..headcount {
        if travel_together(beads, wet_ticks, earlier, one, other) { flock.members.has(other) }
      }
    }
  }
}

pub fn regrouped(beads: [Bead], wet_ticks: [Size], earlier: [Flock]) -> List<Flock> {
  require beads.size == headcount, wet_ticks.size == headcount

  claim count_each_flying_bead_once(result, beads)
  claim every flock in result { flock.members.size > 0 }
  claim are_largest_first(result)
  claim leave_wet_beads_alone(result, wet_ticks)
  claim keep_close(result, beads)
  claim join_fellow_travelers(result, beads, wet_ticks, earlier)

  prove every one in 0..headcount {
    every other in 0..headcount {
      if travel_together(beads, wet_ticks, earlier, one, other) {
        beads[other].motion() is not none
          and are_stuck(beads, wet_ticks, earlier, one, other)
          and are_stuck(beads, wet_ticks, earlier, other, one)
      }
    }
  }

  find_flocks(
    beads.map(bead => bead.motion()),
    (one, other) => are_stuck(beads, wet_ticks, earlier, one, other),
  )
}

// It takes a gentle meeting to stick, and then it lasts until the two are pulled well apart.
fn are_stuck(beads: [Bead], wet_ticks: [Size], earlier: [Flock], one: Woman, other: Woman) -> Bool {
  require beads.size == headcount, wet_ticks.size == headcount

  claim never panics

  :flying(hers) = beads[one] else return false
  :flying(theirs) = beads[other] else return false
  if wet_ticks[one] > 0 or wet_ticks[other] > 0 or cling.are_parted(hers, theirs) { return false }
  if flock_with(earlier, one) is some(flock) and flock.members.has(other) { return true }
  her_flock = flock_motion(beads, earlier, one) else hers
  their_flock = flock_motion(beads, earlier, other) else theirs
  cling.stick(hers, her_flock, theirs, their_flock)
}

// How her earlier flock is moving as a whole. The flock's own `motion` is out of date.
fn flock_motion(beads: [Bead], earlier: [Flock], woman: Woman) -> Motion? {
  require beads.size == headcount

  claim never panics

  flock = try flock_with(earlier, woman)
  mean(flock.members.filter_map(member => beads[member].motion()))
}
