// Only the player's own win counts, however the brush was passed.
import test_tabs { BrowserTab, css, wait }
import ./rules/brush { Brush }
import ./rules/flight { Flight }
import ./testing/flights { leave_alone }
import ./testing/page { buttons, notice, open_room, saved_logbook, score, won }
import ./testing/paintings { expect_offer, expect_offer_to_fit, offered, sheet_on_show }
import ./testing/playing { finish_by_hand, fly_along, launch, press_on_targets, watch, win }

with test_tabs

// The supervisor wins Show me at 29.5 seconds, so the beads are about to coast home.
fn take_the_brush_at_the_last(tab: BrowserTab) {
  tab.click("Show me")
  wait(29s)
  tab.click("Take the brush")
  wait(1s)
  expect notice(tab) == [
    won,
    "58 answers agreed, with 0:51 to spare.",
    "The supervisor helped, so it sets no record.",
  ]
}

test "taking the brush just before the supervisor's win earns nothing, and the next flight counts again" {
  set_time_limit(480s)
  tab = open_room()
  tab.resize(390, 800)
  take_the_brush_at_the_last(tab)
  expect buttons(tab) == ["Next mission", "Fly it again", "Keep the painting"]
  expect saved_logbook(tab) is none and tab.count(css(".missions svg")) == 0
  tab.click("Mission 1: The Stragglers")
  expect offered(tab).is_empty()

  win(tab, :earth)
  (saved, own) = (saved_logbook(tab), sheet_on_show(tab))
  expect saved is not none and score(tab)[1] < "0:51"

  // A quicker win that the supervisor helped with takes the place of neither the best time nor the
  // painting.
  tab.click("Mission 1: The Stragglers, brought home")
  take_the_brush_at_the_last(tab)
  is_new_sheet = sheet_on_show(tab) != own
  expect is_new_sheet and saved_logbook(tab) == saved
  expect_offer(tab, "The Stragglers", own)
  expect_offer_to_fit(tab, 390.0, 800.0)
}

test "a win is still the player's own if the supervisor had the brush, but never pressed it down" {
  set_time_limit(240s)
  tab = open_room()
  var flight = launch(tab)
  fly_along(edit flight, 11, Brush {})

  // The supervisor has it for a pause, and then for less time than she takes to think.
  for key in ["p", "b", "b", "p", "b"] { tab.press(key) }
  fly_along(edit flight, 1, Brush {})
  tab.click("Take the brush")
  finish_by_hand(tab, edit flight)
  expect notice(tab)[2] == "Your best is {score(tab)[1]} to spare."
  tab.click("Next mission")
  expect offered(tab) == ["The Stragglers"] and tab.count(css(".missions svg")) == 1
}

// The supervisor thinks for half a second before she presses.
fn coasts_home_before_she_presses(take flight: Flight) -> Bool {
  leave_alone(edit flight, 25)
  flight.outcome() == :home
}

test "a win is the player's own if the supervisor has the brush at the end, but never pressed it down" {
  set_time_limit(600s)
  tab = open_room()
  var flight = launch(tab), rested = -12
  while not coasts_home_before_she_presses(flight) {
    fly_along(edit flight, 1, Brush {})
    rested += 1
    if rested == 12 {
      press_on_targets(tab, edit flight)
      rested = 0
    }

    expect flight.outcome() == :in_flight
  }

  tab.click("Help me")
  expect buttons(tab)[2] == "Take the brush"
  wait(500ms)
  expect notice(tab)[0] == won
  expect notice(tab)[2] == "Your best is {score(tab)[1]} to spare."
  expect tab.is_visible("Mission 1: The Stragglers, brought home")
  expect buttons(tab) == ["Next mission", "Fly it again", "Keep the painting"]
  own = sheet_on_show(tab)
  tab.click("Next mission")
  expect_offer(tab, "The Stragglers", own)
}

test "the supervisor's help outlasts pauses, whether they come by a button, the handbook or the calendar" {
  set_time_limit(240s)
  pausing = each("Pause", "Handbook", "Calendar")
  tab = open_room()
  tab.click("Show me")
  wait(28s)
  tab.click("Pause")
  for button in ["Take the brush", "Carry on", pausing] { tab.click(button) }
  if pausing != "Pause" { tab.click("Close") }
  wait(500ms)
  watch(tab, "Carry on", won)
  expect notice(tab)[1..]
    == ["58 answers agreed, with 0:51 to spare.", "The supervisor helped, so it sets no record."]
  expect saved_logbook(tab) is none and tab.count(css(".missions svg")) == 0
  tab.click("Next mission")
  expect offered(tab).is_empty()
}
