// The launch of each day. It depends on nothing but the day, so it's the same for everyone.
import random
import ./day { Day, day_count }
import ./mission { Mission }
import ./orders { Orders, Planet }
import ./roster { headcount }
import ./trouble { Trouble }

// Six goes into 366, so the planets' turns carry on over the new year. There are seven troubles, so
// each comes to every planet.
fn planet_of(day: Day) -> Planet { Planet.all[day.index() % Planet.all.size] }
pub fn trouble_of(day: Day) -> Trouble { Trouble.all[day.index() % Trouble.all.size] }

// Each day's draft that passed the trials, a month to a line. slow/choose_drafts.stet found them.
const chosen: Str = embed "drafts.txt"
const drafts: List<Int> = chosen.words().list().map(word => word.to_int() else panic("bad draft"))

pub fn launch_of(day: Day) -> Orders { drafted(day, drafts[day.index()]) }

// One of the endless launches that a day might have.
pub fn drafted(day: Day, draft: Int) -> Orders {
  // No other day, draft or mission has this stream.
  stream = Mission.all.size + draft * day_count + day.index()
  var rng = random.stream(day_count, stream)
  (planet, trouble) = (planet_of(day), trouble_of(day))
  knots = trouble.knots(planet, edit rng)

  // The goal is one too many to reach without the smallest knot, so luck seldom wins it.
  smallest = knots.map(knot => knot.count).min() else panic("there are no knots")
  Orders {
    assignment: :day(day),
    title: "Launch of {day.name()}",
    planet,
    goal: headcount - smallest + 1,
    seconds: trouble.seconds + 5 * rng.below(4),
    slip_seconds: rng.between(12, 18),
    knots,
    stream,
  }
}
