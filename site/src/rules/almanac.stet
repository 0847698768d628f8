// The launch of each day. It depends on nothing but the day, so it's the same for everyone.
import random
import ./day { Day, day_count }
import ./mission { Mission }
import ./orders { Orders, Planet }
import ./roster { headcount }
import ./trouble { Trouble }

// Six goes into 366, so the planets' turns carry on over the new year. There are seven troubles, so
// each comes to every planet.
fn planet_of(day: Day) -> Planet { Planet.all[day.index() % Planet.all.size] }
pub fn trouble_of(day: Day) -> Trouble { Trouble.all[day.index() % Trouble.all.size] }

// Which draft each day has, a month to a line. These numbers are fixed, since players' records and
// links rely on a day's launch never changing.
//
// A search took each day's first draft that passed ../testing/trials.stet, was unlike the earlier
// launches, and was won by the beginner and lost by the chaser at rests of 2, 3, 4, 5 and 6
// seconds. Those players read the pencil, which has changed since, so the search can't be repeated.
// It was slow/choose_drafts.stet, in commit 2b70ab6.
const chosen: Str = embed "drafts.txt"
const drafts: List<Int> = chosen.words().list().map(word => word.to_int() else panic("bad draft"))

pub fn launch_of(day: Day) -> Orders { drafted(day, drafts[day.index()]) }

// One of the endless launches that a day might have.
fn drafted(day: Day, draft: Int) -> Orders {
  // No other day, draft or mission has this stream.
  stream = Mission.all.size + draft * day_count + day.index()
  var rng = random.stream(day_count, stream)
  (planet, trouble) = (planet_of(day), trouble_of(day))
  knots = trouble.knots(planet, edit rng)

  // The goal is one too many to reach without the smallest knot, so luck seldom wins it.
  smallest = knots.map(knot => knot.count).min() else panic("there are no knots")
  Orders {
    assignment: :day(day),
    title: "Launch of {day.name()}",
    planet,
    goal: headcount - smallest + 1,
    seconds: trouble.seconds + 5 * rng.below(4),
    slip_seconds: rng.between(12, 18),
    knots,
    stream,
  }
}
