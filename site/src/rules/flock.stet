// Answers that agree. A flock is all the beads that are joined by a chain of stuck ones, and a bead
// by itself is a flock of one.
import ./orbit { Motion }
import ./roster { Woman, headcount }
import ./vector { Vector }

pub data Flock {
  members: List<Woman>,
  motion: Motion,  // This is the mean of its members'.
  radius: F64,     // This is about how far the outermost are from its middle.
  spin: F64,       // This is in radians a second.
}

// The velocity that a member would have here if the flock turned as one solid piece.
pub fn Flock.velocity_at(self, position: Vector) -> Vector {
  offset = position - @motion.position
  @motion.velocity + Vector { x: -offset.y, y: offset.x } * @spin
}

pub fn flock_with(flocks: [Flock], woman: Woman) -> read Flock? {
  flocks.first_where(flock => flock.members.has(woman))
}

pub spec fn times_counted(flocks: [Flock], woman: Woman) -> Int {
  flocks.sum(flock => flock.members.count_of(woman))
}

pub spec fn are_largest_first(flocks: [Flock]) -> Bool {
  every later in 0..flocks.size {
    every earlier in 0..later { flocks[earlier].members.size >= flocks[later].members.size }
  }
}

// Sorts the beads that are flying into flocks, with the largest first.
pub fn find_flocks(motions: [Motion?], are_stuck: fn(Woman, Woman) -> Bool) -> List<Flock> {
  require motions.size == headcount

  claim every woman in 0..headcount {
    times_counted(result, woman) == Int(motions[woman] is not none)
  }

  claim every flock in result { flock.members.size > 0 }
  claim are_largest_first(result)

  var flocks = List<Flock>(), is_counted = [false; headcount]
  for first in 0..headcount {
    invariant every woman in 0..headcount { times_counted(flocks, woman) == Int(is_counted[woman]) }
    invariant every woman in 0..headcount {
      if is_counted[woman] { motions[woman] is not none }
    }

    invariant every woman in 0..first { is_counted[woman] or motions[woman] is none }
    invariant every flock in flocks { flock.members.size > 0 }

    if is_counted[first] or motions[first] is none { continue }
    var members: List<Woman> = [first], next = 0
    is_counted[first] = true
    while next < members.size {
      invariant every woman in 0..headcount {
        times_counted(flocks, woman) + members.count_of(woman) == Int(is_counted[woman])
      }

      invariant every woman in 0..headcount {
        if is_counted[woman] { motions[woman] is not none }
      }

      invariant every woman in 0..=first { is_counted[woman] or motions[woman] is none }
      invariant members.size > 0

      for other in first + 1..headcount {
        invariant every woman in 0..headcount {
          times_counted(flocks, woman) + members.count_of(woman) == Int(is_counted[woman])
        }

        invariant every woman in 0..headcount {
          if is_counted[woman] { motions[woman] is not none }
        }

        invariant every woman in 0..=first { is_counted[woman] or motions[woman] is none }
        invariant members.size > 0

        if is_counted[other] or motions[other] is none { continue }
        if not are_stuck(members[next], other) { continue }
        is_counted[other] = true
        members.push(other)
      }

      next += 1
    }

    // A rehearsal adds them up in this order too, so that it rounds the same way.
    members.sort()
    flocks.push(measured(members, members.filter_map(woman => motions[woman])))
  }

  flocks.sorted_by(flock => -flock.members.size)
}

pub fn measured(take members: List<Woman>, motions: [Motion]) -> Flock {
  motion = mean(motions)
  var squares = 0.0, turning = 0.0
  for member in motions {
    offset = member.position - motion.position
    squares += offset.dot(offset)
    turning += offset.cross(member.velocity - motion.velocity)
  }

  // Over a disc, the mean square of the distance from the middle is half the square of the radius.
  radius = (2.0 * squares / F64(motions.size)).sqrt()
  Flock { members, motion, radius, spin: if squares > 0.0 { turning / squares } else { 0.0 } }
}

pub fn mean(motions: [Motion]) -> Motion {
  var position = Vector {}, velocity = Vector {}
  for motion in motions {
    position += motion.position
    velocity += motion.velocity
  }

  Motion { position: position / F64(motions.size), velocity: velocity / F64(motions.size) }
}
