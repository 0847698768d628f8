// A second click on the chalkboard does what the first led the player to expect.
import test_tabs { BrowserTab, css, wait }
import ./keepsake { offered }
import ./passing { buttons }
import ./player { open_room, score, win }

with test_tabs

const windows = [(1280, 800), (1366, 768), (1920, 1080), (800, 390), (390, 800)]

fn click_on_the_spot(tab: BrowserTab) {
  tab.pointer_down()
  tab.pointer_up()
}

test "a click where Pause was carries on, with or without a winning painting on offer" {
  set_time_limit(480s)
  has_won = each(false, true)
  tab = open_room()
  if has_won { win(tab, :earth) }
  for (width, height) in windows {
    tab.resize(width, height)
    tab.click(css(".missions button", text: "1"))
    tab.click("Launch")
    wait(250ms)
    if width == 390 { expect tab.bounding_box(css("#painting")).width >= 311.0 }
    tab.hover("Pause")
    click_on_the_spot(tab)
    expect buttons(tab)[0] == "Carry on" and offered(tab).size == Int(has_won)
    wait(1s)
    click_on_the_spot(tab)
    wait(1s)
    expect buttons(tab) == ["Pause", "Start over", "Help me"] and score(tab)[1] == "1:19"
  }
}

// The browser doesn't count two clicks as a double one if they're a little slow.
fn click_twice(tab: BrowserTab, button: Str, is_counted: Bool) {
  if is_counted { return tab.double_click(button) }
  tab.hover(button)
  click_on_the_spot(tab)
  wait(600ms)
  click_on_the_spot(tab)
}

test "a double click on Show me leaves the supervisor flying" {
  set_time_limit(240s)
  is_counted = each(true, false)
  tab = open_room()
  for (width, height) in windows {
    tab.resize(width, height)
    tab.click("Mission 1: The Stragglers")
    click_twice(tab, "Show me", is_counted)
    wait(1250ms)
    expect buttons(tab) == ["Pause", "Start over", "Take the brush"] and score(tab)[1] == "1:19"
  }
}
