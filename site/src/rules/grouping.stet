// Sorts a sky's beads into flocks again, once they've moved. It takes the sky's parts, since they
// aren't a whole Sky until the flocks have caught up with the beads.
import ./bead { Bead }
import ./cling
import ./flock { Flock, are_largest_first, find_flocks, flock_with, mean, times_counted }
import ./orbit { Motion }
import ./roster { Woman, headcount }

// A bead that has strayed isn't counted at all.
pub spec fn count_each_flying_bead_once(flocks: [Flock], beads: [Bead]) -> Bool {
  beads.size == headcount and every woman in 0..headcount {
    times_counted(flocks, woman) == (if beads[woman] is :flying(_) { 1 } else { 0 })
  }
}

pub fn regrouped(beads: [Bead], wet_ticks: [Size], earlier: [Flock]) -> List<Flock> {
  require beads.size == headcount, wet_ticks.size == headcount

  claim count_each_flying_bead_once(result, beads)
  claim every flock in result { flock.members.size > 0 }
  claim are_largest_first(result)

  find_flocks(
    beads.map(bead => bead.motion()),
    (one, other) => are_stuck(beads, wet_ticks, earlier, one, other),
  )
}

// It takes a gentle meeting to stick, and then it lasts until the two are pulled well apart.
fn are_stuck(beads: [Bead], wet_ticks: [Size], earlier: [Flock], one: Woman, other: Woman) -> Bool {
  :flying(hers) = beads[one] else return false
  :flying(theirs) = beads[other] else return false
  if wet_ticks[one] > 0 or wet_ticks[other] > 0 or cling.are_parted(hers, theirs) { return false }
  if flock_with(earlier, one) is some(flock) and flock.members.has(other) { return true }
  her_flock = flock_motion(beads, earlier, one) else hers
  their_flock = flock_motion(beads, earlier, other) else theirs
  cling.stick(hers, her_flock, theirs, their_flock)
}

// How her earlier flock is moving as a whole. The flock's own `motion` is out of date.
fn flock_motion(beads: [Bead], earlier: [Flock], woman: Woman) -> Motion? {
  flock = try flock_with(earlier, woman)
  mean(flock.members.filter_map(member => beads[member].motion()))
}
