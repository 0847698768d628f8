// A second click on the chalkboard does what the first led the player to expect.
import test_tabs { BoundingBox, BrowserTab, css, wait }
import ./testing/page { buttons, click_on_the_spot, open_room, score }
import ./testing/paintings { offered }
import ./testing/playing { win }

with test_tabs

const windows = [(1280, 800), (1366, 768), (1920, 1080), (800, 390), (390, 800)]

test "a click where Pause was carries on, with or without a winning painting on offer" {
  set_time_limit(480s)
  has_won = each(false, true)
  tab = open_room()
  if has_won { win(tab, :earth) }
  for (width, height) in windows {
    tab.resize(width, height)
    tab.click(css(".missions button", text: "1"))
    tab.click("Launch")
    wait(250ms)
    if width == 390 { expect tab.bounding_box(css("#painting")).width >= 311.0 }
    tab.hover("Pause")
    click_on_the_spot(tab)
    expect buttons(tab)[0] == "Carry on" and offered(tab).size == Int(has_won)
    wait(1s)
    click_on_the_spot(tab)
    wait(1s)
    expect buttons(tab) == ["Pause", "Start over", "Help me"] and score(tab)[1] == "1:19"
  }
}

// The browser doesn't count two clicks as a double one if they're a little slow.
fn click_twice(tab: BrowserTab, button: Str, is_counted: Bool) {
  if is_counted { return tab.double_click(button) }
  tab.hover(button)
  click_on_the_spot(tab)
  wait(600ms)
  click_on_the_spot(tab)
}

test "a double click on Show me leaves the supervisor flying" {
  set_time_limit(240s)
  is_counted = each(true, false)
  tab = open_room()
  for (width, height) in windows {
    tab.resize(width, height)
    tab.click("Mission 1: The Stragglers")
    click_twice(tab, "Show me", is_counted)
    wait(1250ms)
    expect buttons(tab) == ["Pause", "Start over", "Take the brush"] and score(tab)[1] == "1:19"
  }
}

// The chalkboard's words wrap differently in each of these, and some are too short for all of it.
const odd_windows = [(320, 568), (360, 640), (390, 664), (768, 1024), (667, 375), (1024, 600)]

test "a flight's three buttons never move, whatever the window, the advice and the offer" {
  set_time_limit(480s)
  tab = open_room()
  flight_buttons = css(".notice-board button:not(.keepsake)")
  var places = Map<(Int, Int, Int), List<BoundingBox>>()
  for has_won in [false, true] {
    if has_won {
      tab.resize(1280, 800)
      tab.click("Mission 1: The Stragglers")
      win(tab, :earth)
    }

    for (width, height) in windows[..] + odd_windows {
      tab.resize(width, height)
      for mission in [1, 5] {
        tab.click(css(".missions button", text: "{mission}"))
        tab.press("r")
        for key in ["p", "b", "p", "b"] {
          tab.press(key)

          // They're measured from the top of the page, which a click may have scrolled.
          top = tab.bounding_box(css("main")).y
          boxes = tab.bounding_boxes(flight_buttons).map(it => BoundingBox { ..it, y: it.y - top })
          expect boxes.size == 3 and boxes == places.get_or_insert((width, height, mission), boxes)
          expect not tab.overflows_horizontally(css("html, .notice-board button"))
          if offered(tab).is_empty() { continue }
          offer = tab.bounding_box(css(".keepsake"))
          others = css("#stage, .score, .notice-board :is(h3, p, button:not(.keepsake))")
          expect not tab.bounding_boxes(others).any(other => other.overlaps(offer))
        }
      }
    }
  }
}

test "two clicks on any button that launches give one flight, and leave the brush where it was put" {
  set_time_limit(600s)
  (width, height) = each((1280, 800), (390, 800))
  tab = open_room()
  tab.resize(width, height)
  wait(500ms)
  win(tab, :earth)
  for (button, passing) in [
    ("Fly it again", "Help me"),
    ("Launch", "Help me"),
    ("Show me", "Take the brush"),
  ] {
    click_twice(tab, button, false)
    expect buttons(tab)[2] == passing

    // A second click that pauses does no harm.
    if tab.is_visible("Carry on") { tab.press("p") }
    wait(750ms)
    expect score(tab)[1] == "1:19"

    // A click that she means still counts.
    tab.click(passing)
    expect buttons(tab)[2] != passing
    tab.click("Mission 1: The Stragglers, brought home")
  }
}

test "two clicks on Pause carry on, however quick they are" {
  tab = open_room()
  tab.click("Launch")
  click_twice(tab, "Pause", each(true, false))
  expect buttons(tab) == ["Pause", "Start over", "Help me"]
}
