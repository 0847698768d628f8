// The painting from the player's latest win can still be kept, just as she left it.
import random { Rng }
import test_tabs { BrowserTab, TestFile, becomes_true, css, wait }
import ./player { lost, open_room, score, shown, watch, win }
import ./rules/mission { Mission }

with test_tabs

const offer = ".notice-board .keepsake"

// The mission that the chalkboard's offer names, if there's an offer.
pub fn offered(tab: BrowserTab) -> List<Text> { tab.texts(css("{offer} i")) }

// The one file that `press` downloads.
fn downloaded(tab: BrowserTab, press: fn()) -> TestFile {
  before = tab.downloads().size
  press()
  expect becomes_true(5s, () => tab.downloads().size == before + 1)
  tab.downloads()[before]
}

pub fn sheet_on_show(tab: BrowserTab) -> TestFile {
  downloaded(tab, () => tab.click("Keep the painting"))
}

// The files are too long to print when they differ.
pub fn expect_offer(tab: BrowserTab, title: Str, painting: TestFile) {
  expect offered(tab) == [title]
  taken = downloaded(tab, () => tab.click(css(offer)))
  is_same_picture = taken.body == painting.body
  expect taken.name == "{title}.png" and is_same_picture
}

test "the next mission's briefing opens at once, and offers the won painting again and again" {
  set_time_limit(240s)
  tab = open_room()
  win(tab, :earth)
  wait(9s)
  painting = sheet_on_show(tab)
  tab.click("Next mission")
  expect tab.texts(css("h2")) == ["Jumping the Gun"] and tab.is_visible("Launch")
  for _ in 0..2 {
    expect_offer(tab, "The Stragglers", painting)
    wait(1s)
  }
}

// The two flights are played alike, so the second is left without its painting ever being asked
// for.
test "R in the middle of the party starts at once, and a pause offers the won flight's orbits alone" {
  set_time_limit(480s)
  tab = open_room()
  win(tab, :earth)
  painting = sheet_on_show(tab)
  tab.reload()
  tab.click("Mission 1: The Stragglers, brought home")
  expect offered(tab).is_empty()

  win(tab, :earth)
  tab.press("r")
  expect score(tab) == ["1 need 53", "1:20"] and tab.is_visible("Pause")
  wait(3500ms)
  tab.press("p")
  expect_offer(tab, "The Stragglers", painting)
  wait(2s)
  expect tab.is_visible("Carry on") and score(tab)[1] == "1:17"
}

test "only another win of her own replaces the offer, and Keep the painting saves the sheet on show" {
  set_time_limit(600s)
  tab = open_room()
  win(tab, :earth)
  first = sheet_on_show(tab)
  tab.click("Next mission")
  var sheets: List<List<u8>> = [first.body]
  for (button, verdict) in [("Show me", shown), ("My turn", lost)] {
    watch(tab, button, verdict)
    sheet = sheet_on_show(tab)
    expect sheet.name == "Jumping the Gun.png" and not sheets.has(sheet.body)
    sheets.push(sheet.body)
    expect_offer(tab, "The Stragglers", first)
  }

  tab.click("Mission 2: Jumping the Gun")
  win(tab, :moon)
  expect offered(tab).is_empty()
  second = sheet_on_show(tab)
  tab.click("Next mission")
  expect_offer(tab, "Jumping the Gun", second)
}

test "nothing is offered before her first win, whatever best times are saved" {
  set_time_limit(480s)
  tab = open_room()
  tab.store(:local, "logbook", each(none, some(`{"spare_seconds":{"earth":50}}`)))
  tab.reload()
  expect tab.is_visible("Launch") and offered(tab).is_empty()
  for (button, verdict) in [("Show me", shown), ("My turn", lost)] {
    watch(tab, button, verdict)
    expect offered(tab).is_empty()
  }

  tab.press("r")
  tab.press("p")
  expect tab.is_visible("Carry on") and offered(tab).is_empty()
}

// Presses any of the chalkboard's buttons, a mission's or a shortcut.
fn press_anything(tab: BrowserTab, edit rng: Rng) {
  buttons = tab.texts(css(".notice-board button:not(.keepsake)"))
  match rng.below(6) {
    0 => tab.click(css(".missions button", text: "{1 + rng.below(Mission.all.size)}"))
    1 => tab.press("r")
    2 => tab.press("p")
    else => tab.click(buttons[rng.below(buttons.size)])
  }
}

test "however she leaves a won sheet, and whatever she presses next, its painting can be kept" {
  set_time_limit(480s)
  way_out = each(0..4)
  tab = open_room()
  win(tab, :earth)
  painting = sheet_on_show(tab)
  match way_out {
    0 => tab.click("Next mission")
    1 => tab.click("Fly it again")
    2 => tab.click("Mission 1: The Stragglers, brought home")
    else => tab.press("r")
  }

  var rng = random.new(way_out), times_taken = 0
  for _ in 0..12 {
    wait(250ms * rng.below(4))
    if tab.is_visible("Pause") {
      expect offered(tab).is_empty()
    } else {
      expect_offer(tab, "The Stragglers", painting)
      times_taken += 1
    }

    press_anything(tab, edit rng)
  }

  expect times_taken >= 2
}

// The offer is whole, on the screen, on the chalkboard, and clear of everything else.
pub fn expect_offer_to_fit(tab: BrowserTab, width: F64, height: F64) {
  wait(250ms)
  (box, board) = (tab.bounding_box(css(offer)), tab.bounding_box(css(".notice-board")))
  expect 0.0 <= board.x <= box.x and box.x + box.width <= board.x + board.width <= width
  expect 0.0 <= board.y <= box.y and box.y + box.height <= board.y + board.height <= height
  expect not tab.overflows_horizontally(css(offer)) and not tab.overflows_horizontally(css("html"))
  others = css("#stage, .score, [role=status] :is(h3, p), button:not(.keepsake), .missions svg")
  expect not tab.bounding_boxes(others).any(other => other.overlaps(box))
  expect tab.bounding_box(css("main")).height <= height
}

// Presses Tab until the target has the focus.
fn tab_to(tab: BrowserTab, target: Str) {
  for _ in 0..20 {
    if not tab.is_focused(target) { tab.press("tab") }
  }

  expect tab.is_focused(target)
}

fn taken_by_keys(tab: BrowserTab, target: Str, key: Str) -> TestFile {
  tab_to(tab, target)
  downloaded(tab, () => tab.press(key))
}

test "on a phone the offer fits and covers nothing, and a finger or the keys alone can take it" {
  set_time_limit(480s)
  tab = open_room()
  tab.resize(390, 800)
  wait(500ms)
  win(tab, :earth)
  wait(9s)
  painting = taken_by_keys(tab, "Keep the painting", "enter")
  tab_to(tab, "Next mission")
  tab.press("enter")
  expect_offer_to_fit(tab, 390.0, 800.0)
  taken = [
    taken_by_keys(tab, css(offer), "enter"),
    taken_by_keys(tab, css(offer), "space"),
    downloaded(tab, () => tab.tap(css(offer))),
  ]

  expect taken.count(file => file == painting) == 3 and tab.is_visible("Launch")

  // This briefing is the longest, since it has a best time.
  tab.click("Mission 1: The Stragglers, brought home")
  expect_offer_to_fit(tab, 390.0, 800.0)

  // A pause moves neither the room nor the buttons from under her finger.
  tab.click("Launch")
  (room, button) = (tab.bounding_box(css("#stage")), tab.bounding_box("Pause"))
  tab.click("Pause")
  expect_offer_to_fit(tab, 390.0, 800.0)
  expect tab.bounding_box(css("#stage")) == room and tab.bounding_box("Carry on").y == button.y

  watch(tab, "Carry on", lost)
  expect_offer_to_fit(tab, 390.0, 800.0)
  both = [taken_by_keys(tab, "Keep the painting", "enter"), taken_by_keys(tab, css(offer), "enter")]
  expect both.map(file => file == painting) == [false, true]
}
