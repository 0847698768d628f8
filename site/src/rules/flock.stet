// Answers that agree. A flock is all the beads that are joined by a chain of stuck ones, and a bead
// by itself is a flock of one.
//
// Two flocks are singled out, and the code always says which it means:
// - The largest flock is the score. It has the red tablecloth, and the supervisor herds toward it.
// - The ringed flock is the one that the pencil measures the rest against, and calls "the flock".
// They can only differ in a flight's opening, as opening.stet says.
import ./orbit { Motion }
import ./roster { Woman, headcount }
import ./vector { Vector }

pub data Flock {
  members: List<Woman>,
  motion: Motion,  // This is the mean of its members'.
  radius: F64,     // This is about how far the outermost are from its middle.
  spin: F64,       // This is in radians a second.
}

// The velocity that a member would have here if the flock turned as one solid piece.
pub fn Flock.velocity_at(self, position: Vector) -> Vector {
  offset = position - @motion.position
  @motion.velocity + Vector { x: -offset.y, y: offset.x } * @spin
}

pub fn flock_with(flocks: [Flock], woman: Woman) -> read Flock? {
  flocks.first_where(flock => flock.members.has(woman))
}

pub spec fn times_counted(flocks: [Flock], woman: Woman) -> Int {
  flocks.sum(flock => flock.members.count_of(woman))
}

pub spec fn are_largest_first(flocks: [Flock]) -> Bool {
  every later in 0..flocks.size {
    every earlier in 0..later { flocks[earlier].members.size >= flocks[later].members.size }
  }
}

// Nobody is in company unless she's stuck to one of it.
spec fn has_no_loose_bead(members: [Woman], are_stuck: fn(Woman, Woman) -> Bool) -> Bool {
  members.size == 1 or every one in members {
    any other in members {
      other != one and (are_stuck(one, other) or are_stuck(other, one))
    }
  }
}

// If a flying bead and a member are stuck to each other, it's a member too.
spec fn leaves_none_out(
  members: [Woman],
  motions: [Motion?],
  are_stuck: fn(Woman, Woman) -> Bool,
) -> Bool {
  require motions.size == headcount

  every one in members {
    every other in 0..headcount {
      is_pair = motions[other] is not none and are_stuck(one, other) and are_stuck(other, one)
      if is_pair { members.has(other) }
    }
  }
}

// Every flying bead that hers is stuck to has been counted.
spec fn is_followed_up(
  one: Woman,
  is_counted: [Bool; headcount],
  motions: [Motion?],
  are_stuck: fn(Woman, Woman) -> Bool,
) -> Bool {
  require motions.size == headcount

  every other in 0..headcount {
    is_counted[other] or motions[other] is none or not are_stuck(one, other)
  }
}

// Sorts the beads that are flying into flocks, with the largest first.
pub fn find_flocks(motions: [Motion?], are_stuck: fn(Woman, Woman) -> Bool) -> List<Flock> {
  require motions.size == headcount

  claim every woman in 0..headcount {
    times_counted(result, woman) == Int(motions[woman] is not none)
  }

  claim every flock in result { flock.members.size > 0 }
  claim every flock in result { has_no_loose_bead(flock.members, are_stuck) }
  claim every flock in result { leaves_none_out(flock.members, motions, are_stuck) }
  claim are_largest_first(result)

  var flocks = List<Flock>(), is_counted = [false; headcount]
  for first in 0..headcount {
    invariant every woman in 0..headcount { times_counted(flocks, woman) == Int(is_counted[woman]) }
    invariant every woman in 0..headcount { motions[woman] is not none or not is_counted[woman] }
    invariant every woman in 0..first { is_counted[woman] or motions[woman] is none }
    invariant every flock in flocks { flock.members.size > 0 }
    invariant every flock in flocks { has_no_loose_bead(flock.members, are_stuck) }
    invariant every flock in flocks { leaves_none_out(flock.members, motions, are_stuck) }
    invariant every woman in 0..headcount {
      if is_counted[woman] { is_followed_up(woman, is_counted, motions, are_stuck) }
    }

    if is_counted[first] or motions[first] is none { continue }
    spec was_counted = is_counted
    var members = gather(first, motions, edit is_counted, are_stuck)
    prove every woman in 0..headcount {
      members.has(woman) == (is_counted[woman] and not was_counted[woman])
    }

    prove leaves_none_out(members, motions, are_stuck)

    // The sky and a rehearsal's `Pose.advanced` both add them up in this order, so they round
    // alike.
    members.sort()
    prove leaves_none_out(members, motions, are_stuck)
    flocks.push(measured(members, members.filter_map(woman => motions[woman])))
  }

  flocks.sorted_by(flock => -flock.members.size)
}

// Counts `first`, and all the uncounted beads that a chain of stuck ones joins to it.
fn gather(
  first: Woman,
  motions: [Motion?],
  edit is_counted: [Bool; headcount],
  are_stuck: fn(Woman, Woman) -> Bool,
) -> List<Woman> {
  proved require motions.size == headcount and motions[first] is not none and not is_counted[first]
  proved require every woman in 0..first { is_counted[woman] or motions[woman] is none }
  spec was_counted = old is_counted

  claim result.has(first) and has_no_loose_bead(result, are_stuck)
  claim every woman in result { motions[woman] is not none }
  claim every woman in result { is_followed_up(woman, is_counted, motions, are_stuck) }
  claim every woman in 0..headcount {
    Int(was_counted[woman]) + result.count_of(woman) == Int(is_counted[woman])
  }

  var members: List<Woman> = [first], next = 0
  is_counted[first] = true
  while next < members.size {
    invariant 0 <= next <= members.size
    invariant members.has(first) and has_no_loose_bead(members, are_stuck)
    invariant every woman in members { motions[woman] is not none }
    invariant every at in 0..next { is_followed_up(members[at], is_counted, motions, are_stuck) }
    invariant every woman in 0..headcount {
      Int(was_counted[woman]) + members.count_of(woman) == Int(is_counted[woman])
    }

    for other in first + 1..headcount {
      invariant 0 <= next < members.size
      invariant members.has(first) and has_no_loose_bead(members, are_stuck)
      invariant every woman in members { motions[woman] is not none }
      invariant every at in 0..next { is_followed_up(members[at], is_counted, motions, are_stuck) }
      invariant every woman in 0..headcount {
        Int(was_counted[woman]) + members.count_of(woman) == Int(is_counted[woman])
      }

      invariant every woman in 0..other {
        is_counted[woman] or motions[woman] is none or not are_stuck(members[next], woman)
      }

      if is_counted[other] or motions[other] is none { continue }
      if not are_stuck(members[next], other) { continue }
      is_counted[other] = true
      members.push(other)
    }

    next += 1
  }

  members
}

pub fn measured(take members: List<Woman>, motions: [Motion]) -> Flock {
  claim result.members == old members

  motion = mean(motions)
  var squares = 0.0, turning = 0.0
  for member in motions {
    offset = member.position - motion.position
    squares += offset.dot(offset)
    turning += offset.cross(member.velocity - motion.velocity)
  }

  // Over a disc, the mean square of the distance from the middle is half the square of the radius.
  radius = (2.0 * squares / F64(motions.size)).sqrt()
  Flock { members, motion, radius, spin: if squares > 0.0 { turning / squares } else { 0.0 } }
}

pub fn mean(motions: [Motion]) -> Motion {
  var position = Vector {}, velocity = Vector {}
  for motion in motions {
    position += motion.position
    velocity += motion.velocity
  }

  Motion { position: position / F64(motions.size), velocity: velocity / F64(motions.size) }
}
