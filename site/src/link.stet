// The page's address, which names the day whose launch is on show.
import router
import ./rules/assignment { Assignment }
import ./rules/day { Day }

pub fn day() -> Day? { Day.from_code(try router.query("day")) }
pub fn names_no_launch() -> Bool { router.query("day") is not none and day() is none }

pub fn point_to(assignment: Assignment) {
  match assignment {
    :day(shown) => router.replace("/?day={shown.code()}")
    :mission(_) => if router.query("day") is not none { router.replace("/") }
  }
}
