// What can be flown: one of the six missions, or a day's launch.
import ./almanac
import ./day { Day }
import ./mission { Mission }
import ./orders { Orders }

pub type Assignment = mission(Mission) | day(Day)

pub fn Assignment.orders(self) -> Orders {
  claim result.assignment == self

  match self {
    :mission(mission) => mission.orders()
    :day(day) => almanac.launch_of(day)
  }
}
