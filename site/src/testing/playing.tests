// Playing on the page. Many of these keep a copy of the page's flight, to know where the beads are.
import test_tabs { BrowserTab, wait }
import ../rules/brush { Brush }
import ../rules/flight { Flight }
import ../rules/mission { Mission }
import ../rules/orders { Orders }
import ../rules/roster { Woman }
import ../rules/supervisor { Supervisor }
import ../rules/vector { Vector }
import ./canvas { point_at }
import ./flights { notes_shown, supervise }
import ./page { notice, won }

// Launches the first mission, and returns a copy of the page's flight.
pub fn launch(tab: BrowserTab) -> Flight {
  tab.click("Launch")
  Flight(Mission.earth.orders())
}

// Lets some frames pass, and keeps the copy in step.
pub fn fly_along(edit flight: Flight, frames: Int, brush: Brush) {
  wait(250ms * frames)
  for _ in 0..frames * 15 { flight.advance(brush) }
}

// Lets some frames pass, in which a supervisor who is new to the flight has the copy of it. Returns
// her brush.
pub fn supervise_along(edit flight: Flight, frames: Int) -> Brush {
  wait(250ms * frames)
  supervise(edit flight, frames * 15)
}

// An arrow takes the brush 70 across the room in each frame.
pub fn hold(tab: BrowserTab, arrow: Str, frames: Int) {
  tab.key_down(arrow)
  wait(250ms * frames)
  tab.key_up(arrow)
}

// The place that's `lead` in front of the middle of her flock.
pub fn beside(flight: Flight, woman: Woman, lead: F64) -> Vector {
  motion = flight.sky.flock_of(woman)?.motion else panic("her bead has strayed")
  motion.position + motion.velocity.with_length(lead)
}

// Presses on a stray's pencilled target for up to a second, and then waits for three.
fn follow_the_pencil(tab: BrowserTab, edit flight: Flight) {
  fly_along(edit flight, 12, Brush {})
  press_on_targets(tab, edit flight)
}

pub fn press_on_targets(tab: BrowserTab, edit flight: Flight) {
  for _ in 0..4 {
    notes = notes_shown(flight)
    tip = notes.filter_map(note => note.place_to_press()).first() else break
    point_at(tab, tip)
    tab.pointer_down()
    fly_along(edit flight, 1, Brush { tip, is_down: true })
    tab.pointer_up()
  }
}

// Launches the mission whose briefing is on show, and brings it home by hand.
pub fn win(tab: BrowserTab, mission: Mission) {
  tab.click("Launch")
  var flight = Flight(mission.orders())
  fly_along(edit flight, 12, Brush {})
  finish_by_hand(tab, edit flight)
}

pub fn finish_by_hand(tab: BrowserTab, edit flight: Flight) {
  while tab.is_visible("Pause") { follow_the_pencil(tab, edit flight) }
  expect notice(tab)[0] == won
}

// Does the same for any launch, after `idle_frames`. For each frame, she holds the brush where the
// supervisor would have it halfway through. She goes by the copy, so if the pointer's rounding
// tips a close meeting and she loses, try other `idle_frames`.
pub fn win_as_shown(tab: BrowserTab, orders: Orders, idle_frames: Int = 0) {
  tab.click("Launch")
  var flight = Flight(orders), supervisor = Supervisor()
  fly_along(edit flight, idle_frames, Brush {})
  while tab.is_visible("Pause") {
    var imagined = copy flight, held = Brush {}
    for tick in 0..15 {
      supervisor.guide(imagined)
      imagined.advance(supervisor.brush)
      if tick == 7 { held = supervisor.brush }
    }

    if held.is_down {
      point_at(tab, held.tip)
      tab.pointer_down()
    }

    fly_along(edit flight, 1, held)
    if held.is_down { tab.pointer_up() }
  }

  expect notice(tab)[0] == won
}

pub fn wait_for_landing(tab: BrowserTab) {
  while tab.is_visible("Pause") { wait(2s) }
}

// Presses a button that launches, and leaves the brush alone until the flight is over.
pub fn watch(tab: BrowserTab, button: Str, verdict: Str) {
  tab.click(button)
  wait_for_landing(tab)
  expect notice(tab)[0] == verdict
}
