// The player's best flight of each mission and each day.
import json { Json }
import ./assignment { Assignment }
import ./day { Day, all_days, day_count }
import ./mission { Mission }

// `spare_seconds` is keyed by a mission's name or a day's code, and has just those that have been
// brought home.
pub data Logbook { spare_seconds: Map<Text, u16> = Map() }
pub Logbook is Json

fn key_of(flown: Assignment) -> Text {
  match flown {
    :mission(mission) => mission.name
    :day(day) => day.code()
  }
}

pub fn Logbook.best(self, flown: Assignment) -> u16? { @spare_seconds.get(key_of(flown)) }
pub fn Logbook.is_home(self, flown: Assignment) -> Bool { @best(flown) is not none }

pub fn Logbook.days_home(self) -> Int { all_days.count(day => @is_home(:day(day))) }

pub fn Logbook.record(edit self, flown: Assignment, spare: u16) {
  claim @best(flown) == some(max(spare, (old @best(flown)) else 0))

  // No best time is ever lost or made worse.
  claim every name, before in old @spare_seconds {
    @spare_seconds.get(name) is some(after) and after >= before
  }

  // A win counts for what was flown, and for no other day or mission.
  claim every other: Assignment { other == flown or @best(other) == old @best(other) }

  @spare_seconds[key_of(flown)] = max(spare, @best(flown) else 0)
}

// Where the page opens if no link says otherwise.
pub fn Logbook.opening(self, today: Day) -> Assignment {
  unflown = Mission.all.first_where(mission => not @is_home(:mission(mission)))
  if unflown is some(mission) { :mission(mission) } else { :day(today) }
}

// The nearest earlier day without a star, going round from 1 January to 31 December.
pub fn Logbook.unflown_before(self, day: Day) -> Day? {
  claim if result is some(found) { not @is_home(:day(found)) }

  earlier = List.filled_by(day_count - 1, back => day.plus_days(-1 - back))
  earlier.first_where(it => not @is_home(:day(it)))
}
