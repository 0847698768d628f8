// What the page tests share.
import test_tabs { BrowserTab, TestColor, css, open_tab, wait }
import ./paint/sheet
import ./rules/brush { Brush }
import ./rules/day { Day }
import ./rules/flight { Flight }
import ./rules/mission { Mission }
import ./rules/orders { Orders }
import ./rules/supervisor { Supervisor }
import ./rules/vector { Vector }
import ./testing/flights { notes_shown }

// The page at four frames a second, each of which is then fifteen ticks.
pub fn open_room(address: Str = "/", browser: Str = "tab") -> BrowserTab {
  tab = open_tab(address, browser: browser)
  tab.set_frame_rate(4)
  wait(500ms)
  tab
}

pub fn title(tab: BrowserTab) -> Text { tab.texts(css(".score h2"))[0] }

// How many agree, and the countdown.
pub fn score(tab: BrowserTab) -> List<Text> { tab.texts(css(".score dd")) }

pub fn notice(tab: BrowserTab) -> List<Text> { tab.texts(css(".notice-board :is(h3, p)")) }

// Opens a day's briefing by the calendar.
pub fn choose(tab: BrowserTab, day: Day) {
  tab.click("Calendar")
  while not tab.has_text(css(".calendar h2"), day.month_name()) { tab.click("Next month") }
  tab.click(css("#day-{day.code()}"))
}

// What the open calendar counts.
pub fn days_home(tab: BrowserTab) -> Text { tab.texts(css(".calendar p"))[0] }

// Where a place in the room is on a canvas, in pixels from its corner.
pub fn pixel_of(tab: BrowserTab, canvas: Str, place: Vector) -> Vector {
  box = tab.bounding_box(css(canvas))
  scale = tab.bounding_box(css("#painting")).width / sheet.width
  Vector { x: box.width, y: box.height } / 2.0 + place * scale
}

pub fn point_at(tab: BrowserTab, place: Vector) {
  pixel = pixel_of(tab, "#room", place)
  tab.point_at(css("#room"), pixel.x, pixel.y)
}

pub fn color_at(tab: BrowserTab, canvas: Str, place: Vector) -> TestColor {
  pixel = pixel_of(tab, canvas, place)
  tab.color_at(css(canvas), pixel.x, pixel.y)
}

// A brush that's down wets a circle round its tip. This only works over the planet, clear of beads.
pub fn is_brush_down_at(tab: BrowserTab, tip: Vector) -> Bool {
  wait(250ms)
  color_at(tab, "#room", tip + Vector { x: -30.0, y: 30.0 }).a > 0
}

// Launches the first mission, and returns a copy of the page's flight.
pub fn launch(tab: BrowserTab) -> Flight {
  tab.click("Launch")
  Flight(Mission.earth.orders())
}

// Lets some frames pass, and keeps the copy in step.
pub fn fly_along(edit flight: Flight, frames: Int, brush: Brush) {
  wait(250ms * frames)
  for _ in 0..frames * 15 { flight.advance(brush) }
}

// Presses on a stray's pencilled target for up to a second, and then waits for three.
fn follow_the_pencil(tab: BrowserTab, edit flight: Flight) {
  fly_along(edit flight, 12, Brush {})
  press_on_targets(tab, edit flight)
}

pub fn press_on_targets(tab: BrowserTab, edit flight: Flight) {
  for _ in 0..4 {
    notes = notes_shown(flight)
    tip = notes.filter_map(note => note.place_to_press()).first() else break
    point_at(tab, tip)
    tab.pointer_down()
    fly_along(edit flight, 1, Brush { tip, is_down: true })
    tab.pointer_up()
  }
}

// Launches the mission whose briefing is on show, and brings it home by hand.
pub fn win(tab: BrowserTab, mission: Mission) {
  tab.click("Launch")
  var flight = Flight(mission.orders())
  fly_along(edit flight, 12, Brush {})
  finish_by_hand(tab, edit flight)
}

pub fn finish_by_hand(tab: BrowserTab, edit flight: Flight) {
  while tab.is_visible("Pause") { follow_the_pencil(tab, edit flight) }
  expect notice(tab)[0] == "Splashdown! It's home."
}

// Does the same for any launch, after `idle_frames`. For each frame, she holds the brush where the
// supervisor would have it halfway through. She goes by the copy, so if the pointer's rounding
// tips a close meeting and she loses, try other `idle_frames`.
pub fn win_as_shown(tab: BrowserTab, orders: Orders, idle_frames: Int = 0) {
  tab.click("Launch")
  var flight = Flight(orders), supervisor = Supervisor()
  fly_along(edit flight, idle_frames, Brush {})
  while tab.is_visible("Pause") {
    var imagined = copy flight, held = Brush {}
    for tick in 0..15 {
      supervisor.guide(imagined)
      imagined.advance(supervisor.brush)
      if tick == 7 { held = supervisor.brush }
    }

    if held.is_down {
      point_at(tab, held.tip)
      tab.pointer_down()
    }

    fly_along(edit flight, 1, held)
    if held.is_down { tab.pointer_up() }
  }

  expect notice(tab)[0] == "Splashdown! It's home."
}

// Presses a button that launches, and leaves the brush alone until the flight is over.
pub fn watch(tab: BrowserTab, button: Str, verdict: Str) {
  tab.click(button)
  while tab.is_visible("Pause") { wait(2s) }
  expect notice(tab)[0] == verdict
}

pub const shown = "That's how it's done."
pub const lost = "Too late. The capsule is waved off."
