// Whole missions, played through the page.
import test_tabs { BrowserTab, TestColor, css, wait }
import ./rules/brush { Brush }
import ./rules/flight { Flight }
import ./rules/mission { Mission }
import ./rules/vector { Vector, polar }
import ./testing/canvas { color_at, painted_sides, point_at }
import ./testing/flights { supervised }
import ./testing/page { buttons, lost, notice, open_room, save_bests, saved_logbook, score, shown }
import ./testing/playing { fly_along, launch, watch, win }
import ./testing/skies { fresh_notes }

with test_tabs

fn is_capsule_down(tab: BrowserTab) -> Bool { color_at(tab, "#room", Vector { y: 26.0 }).a == 255 }

// How many of eighty places on the painting have something over them, such as flying paper.
fn covered_places(tab: BrowserTab) -> Int {
  places = List.filled_by(80, index => polar(F64(index), 280.0))
  places.map(place => color_at(tab, "#room", place)).count(color => color.a > 0)
}

test "the supervisor brings the first mission home, just as she does without a page" {
  set_time_limit(240s)
  flight = supervised(Flight(Mission.earth.orders()))
  tab = open_room()
  expect painted_sides(tab) == 0
  tab.click("Show me")
  wait(250ms * (flight.tick / 15 + 1))
  spare = clock_time(80 - flight.tick / 60)
  expect notice(tab) == [shown, "{flight.agreed()} answers agreed, with {spare} to spare."]
  wait(3s)
  expect covered_places(tab) > 0
  wait(6s)
  expect covered_places(tab) == 0 and painted_sides(tab) == 12
  expect is_capsule_down(tab) and score(tab) == ["{flight.agreed()} need 53", spare]
  expect saved_logbook(tab) is none
  tab.click("My turn")
  wait(250ms)
  expect not is_capsule_down(tab) and score(tab) == ["1 need 53", "1:20"]
  expect painted_sides(tab) == 0
}

test "the supervisor's quicker win shows the player's best, and leaves it as it was" {
  set_time_limit(240s)
  tab = open_room()
  save_bests(tab, [("earth", 40)])
  before = saved_logbook(tab)
  watch(tab, "Show me", shown)
  expect notice(tab)
    == [shown, "58 answers agreed, with 0:51 to spare.", "Your best is 0:40 to spare."]
  expect buttons(tab) == ["My turn", "Keep the painting"] and saved_logbook(tab) == before
}

// How many of eighty places on the floor, just off the painting, have a worksheet on them.
fn littered_places(tab: BrowserTab) -> Int {
  places = List.filled_by(80, index => polar(F64(index), 450.0))
  places
    .map(place => color_at(tab, "#room", place))
    .count(color => color == TestColor { r: 255, g: 254, b: 250, a: 255 })
}

test "with reduced motion, the paper and the capsule are down a second after the win" {
  set_time_limit(240s)
  is_reduced = each(true, false)
  tab = open_room()
  tab.set_reduced_motion(is_reduced)
  tab.click("Show me")
  wait(29500ms)
  expect tab.is_visible("Pause") and littered_places(tab) == 0
  wait(1250ms)
  expect notice(tab)[0] == shown and (covered_places(tab) == 0) == is_reduced
  if is_reduced { expect is_capsule_down(tab) and littered_places(tab) > 0 }
}

test "a mission that's left alone is too late, and gets no party" {
  set_time_limit(240s)
  tab = open_room()
  var flight = launch(tab)
  fly_along(edit flight, 319, Brush {})
  expect score(tab)[1] == "0:01" and tab.is_visible("Pause")
  fly_along(edit flight, 20, Brush {})
  expect notice(tab) == [lost, "The largest flock had {flight.agreed()}, and it needed 53."]
  expect score(tab)[1] == "0:00" and not is_capsule_down(tab)
  expect covered_places(tab) == 0 and saved_logbook(tab) is none
  tab.click("Try again")
  expect score(tab) == ["1 need 53", "1:20"]
}

// Each of these two is on its way to the flock, but 5 and 24 seconds from it.
test "a stray that can't reach the flock before splashdown isn't said to be joining it" {
  set_time_limit(480s)
  tab = open_room()
  var flight = launch(tab)
  for (frames, clock, woman, owners) in [
    (304, "0:04", 26, "Alma and 11 others"),
    (8, "0:02", 16, "Queenie, in aureolin"),
  ] {
    fly_along(edit flight, frames, Brush {})
    point_at(tab, flight.sky.flock_of(woman)?.motion.position else panic("her bead has strayed"))
    expect score(tab)[1] == clock and tab.texts(css(".nearest b")) == [owners]
    expect not tab.texts(css(".nearest i"))[0].starts_with("joins")
    expect fresh_notes(flight.sky)
      .any(it => it.owners() == owners and it.words().starts_with("joins"))
  }
}

test "a player who presses where the pencil says wins, keeps the painting, and is remembered" {
  set_time_limit(240s)
  tab = open_room()
  win(tab, :earth)
  best = "Your best is {score(tab)[1]} to spare."

  tab.click("Keep the painting")
  expect test_tabs.becomes_true(5s, () => tab.downloads().size == 1)
  expect tab.downloads()[0].name == "The Stragglers.png"
  expect tab.downloads()[0].body.be32(16) == 1700

  tab.click("Next mission")
  expect tab.texts(css("h2")) == ["Jumping the Gun"] and not notice(tab).has(best)
  tab.reload()
  expect tab.texts(css("h2")) == ["Jumping the Gun"]
  tab.click("Mission 1: The Stragglers, brought home")
  expect notice(tab).has(best)
}

test "a saved best time shows in its briefing, and gives its mission a star" {
  tab = open_room()
  save_bests(tab, [("earth", 50)])
  tab.reload()
  tab.click("Mission 1: The Stragglers, brought home")
  expect notice(tab).has("Your best is 0:50 to spare.") and tab.count(css(".missions svg")) == 1
}
