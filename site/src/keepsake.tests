// The painting from the player's latest win can still be kept, just as she left it.
import random { Rng }
import test_tabs { BrowserTab, TestFile, becomes_true, css, wait }
import ./rules/mission { Mission }
import ./testing/page { lost, open_room, save_bests, score, shown, tab_to }
import ./testing/paintings {
  downloaded, expect_offer, expect_offer_to_fit, offer, offered, sheet_on_show,
}
import ./testing/playing { watch, win }

with test_tabs

test "the next mission's briefing opens at once, and offers the won painting again and again" {
  set_time_limit(240s)
  tab = open_room()
  win(tab, :earth)
  wait(9s)
  painting = sheet_on_show(tab)
  tab.click("Next mission")
  expect tab.texts(css("h2")) == ["Jumping the Gun"] and tab.is_visible("Launch")
  for _ in 0..2 {
    expect_offer(tab, "The Stragglers", painting)
    wait(1s)
  }
}

// The two flights are played alike, so the second is left without its painting ever being asked
// for.
test "R in the middle of the party starts at once, and a pause offers the won flight's orbits alone" {
  set_time_limit(480s)
  tab = open_room()
  win(tab, :earth)
  painting = sheet_on_show(tab)
  tab.reload()
  tab.click("Mission 1: The Stragglers, brought home")
  expect offered(tab).is_empty()

  win(tab, :earth)
  tab.press("r")
  expect score(tab) == ["1 need 53", "1:20"] and tab.is_visible("Pause")
  wait(3500ms)
  tab.press("p")
  expect_offer(tab, "The Stragglers", painting)
  wait(2s)
  expect tab.is_visible("Carry on") and score(tab)[1] == "1:17"
}

test "only another win of her own replaces the offer, and Keep the painting saves the sheet on show" {
  set_time_limit(600s)
  tab = open_room()
  win(tab, :earth)
  first = sheet_on_show(tab)
  tab.click("Next mission")
  var sheets: List<List<u8>> = [first.body]
  for (button, verdict) in [("Show me", shown), ("My turn", lost)] {
    watch(tab, button, verdict)
    sheet = sheet_on_show(tab)
    expect sheet.name == "Jumping the Gun.png" and not sheets.has(sheet.body)
    sheets.push(sheet.body)
    expect_offer(tab, "The Stragglers", first)
  }

  tab.click("Mission 2: Jumping the Gun")
  win(tab, :moon)
  expect offered(tab).is_empty()
  second = sheet_on_show(tab)
  tab.click("Next mission")
  expect_offer(tab, "Jumping the Gun", second)
}

test "nothing is offered before her first win, whatever best times are saved" {
  set_time_limit(480s)
  tab = open_room()
  if each(false, true) { save_bests(tab, [("earth", 50)]) }
  tab.reload()
  expect tab.is_visible("Launch") and offered(tab).is_empty()
  for (button, verdict) in [("Show me", shown), ("My turn", lost)] {
    watch(tab, button, verdict)
    expect offered(tab).is_empty()
  }

  tab.press("r")
  tab.press("p")
  expect tab.is_visible("Carry on") and offered(tab).is_empty()
}

// Presses any of the chalkboard's buttons, a mission's or a shortcut.
fn press_anything(tab: BrowserTab, edit rng: Rng) {
  labels = tab.texts(css(".notice-board button:not(.keepsake)"))
  match rng.below(6) {
    0 => tab.click(css(".missions button", text: "{1 + rng.below(Mission.all.size)}"))
    1 => tab.press("r")
    2 => tab.press("p")
    else => tab.click(labels[rng.below(labels.size)])
  }
}

test "however she leaves a won sheet, and whatever she presses next, its painting can be kept" {
  set_time_limit(480s)
  way_out = each(0..4)
  tab = open_room()
  win(tab, :earth)
  painting = sheet_on_show(tab)
  match way_out {
    0 => tab.click("Next mission")
    1 => tab.click("Fly it again")
    2 => tab.click("Mission 1: The Stragglers, brought home")
    else => tab.press("r")
  }

  var rng = random.new(way_out), times_taken = 0
  for _ in 0..12 {
    wait(250ms * rng.below(4))
    if tab.is_visible("Pause") {
      expect offered(tab).is_empty()
    } else {
      expect_offer(tab, "The Stragglers", painting)
      times_taken += 1
    }

    press_anything(tab, edit rng)
  }

  expect times_taken >= 2
}

fn taken_by_keys(tab: BrowserTab, target: Str, key: Str) -> TestFile {
  tab_to(tab, target)
  downloaded(tab, () => tab.press(key))
}

test "on a phone the offer fits and covers nothing, and a finger or the keys alone can take it" {
  set_time_limit(480s)
  tab = open_room()
  tab.resize(390, 800)
  wait(500ms)
  win(tab, :earth)
  wait(9s)
  painting = taken_by_keys(tab, "Keep the painting", "enter")
  tab_to(tab, "Next mission")
  tab.press("enter")
  expect_offer_to_fit(tab, 390.0, 800.0)
  taken = [
    taken_by_keys(tab, css(offer), "enter"),
    taken_by_keys(tab, css(offer), "space"),
    downloaded(tab, () => tab.tap(css(offer))),
  ]

  expect taken.count(file => file == painting) == 3 and tab.is_visible("Launch")

  // This briefing is the longest, since it has a best time.
  tab.click("Mission 1: The Stragglers, brought home")
  expect_offer_to_fit(tab, 390.0, 800.0)

  // A pause moves neither the room nor the buttons from under her finger.
  tab.click("Launch")
  (room, button) = (tab.bounding_box(css("#stage")), tab.bounding_box("Pause"))
  tab.click("Pause")
  expect_offer_to_fit(tab, 390.0, 800.0)
  expect tab.bounding_box(css("#stage")) == room and tab.bounding_box("Carry on").y == button.y

  watch(tab, "Carry on", lost)
  expect_offer_to_fit(tab, 390.0, 800.0)
  both = [taken_by_keys(tab, "Keep the painting", "enter"), taken_by_keys(tab, css(offer), "enter")]
  expect both.map(file => file == painting) == [false, true]
}
