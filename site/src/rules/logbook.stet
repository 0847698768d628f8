// The player's best flight of each mission.
import json { Json }
import ./mission { Mission }

// `spare_seconds` is keyed by the mission's name, and has just those that have been brought home.
pub data Logbook { spare_seconds: Map<Text, u16> = Map() }
pub Logbook is Json

pub fn Logbook.best(self, mission: Mission) -> u16? { @spare_seconds.get(mission.name) }

pub fn Logbook.record(edit self, mission: Mission, spare: u16) {
  claim @best(mission) == some(max(spare, (old @best(mission)) else 0))

  // No best time is ever lost or made worse.
  claim every name, before in old @spare_seconds {
    @spare_seconds.get(name) is some(after) and after >= before
  }

  @spare_seconds[mission.name] = max(spare, @best(mission) else 0)
}

pub fn Logbook.first_unflown(self) -> Mission {
  Mission.all.first_where(mission => @best(mission) is none) else :earth
}

test "the page opens at the first mission that isn't home yet" {
  var logbook = Logbook {}
  logbook.record(:earth, 0)
  logbook.record(:mars, 20)
  expect logbook.first_unflown() == :moon
}
