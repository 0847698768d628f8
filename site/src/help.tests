import test_tabs { css, wait }
import ./testing/page { open_room, score }

with test_tabs

test "the handbook stops the clock" {
  tab = open_room()
  tab.click("Launch")
  tab.press("?")
  wait(2s)
  expect tab.is_visible("The checker's handbook")
  tab.click("Close")
  expect score(tab)[1] == "1:20" and tab.is_visible("Carry on")
}

test "the handbook says which countdowns can be relied on" {
  tab = open_room()
  tab.click("Handbook")
  expect tab.texts(css(".handbook li")).has(
    "A countdown of five seconds or less has a solid ring. It comes true, at most two seconds late, unless the brush, a slip or another stray disturbs either group. A longer one is only an estimate, so it has a dashed ring and says “about”."
  )
}

test "the handbook says which ring is the flock's" {
  tab = open_room()
  tab.click("Handbook")
  expect tab.texts(css(".handbook li"))
    .any(it => it.starts_with("A heavy double ring is the flock."))
}

test "the handbook says how long a winning painting lasts" {
  tab = open_room()
  tab.click("Handbook")
  expect tab.texts(css(".handbook li")).has(
    "Your winning painting stays on offer on the chalkboard until you win again, or the page is reloaded or closed. Keep it before then."
  )
}

test "the handbook says how to pass the brush, and what help costs" {
  tab = open_room()
  tab.click("Handbook")
  expect tab.texts(css(".handbook li")).has(
    "Help me passes the brush to the supervisor, in flight or in a pause, and you can take it back whenever you like. Once she has pressed it down, that flight earns no best time, star or winning painting."
  )
  expect tab.texts(css(".handbook dt"))[1] == "Pass the brush, or take it"
  expect tab.texts(css(".handbook dd"))[1] == "B"
}

test "P pauses once however long it's held, and R starts over" {
  tab = open_room()
  tab.click("Launch")
  wait(2s)
  tab.key_down("p")
  tab.key_repeat("p")
  tab.key_up("p")
  expect tab.is_visible("Carry on")
  tab.press("p")
  expect tab.is_visible("Pause") and score(tab)[1] == "1:18"
  tab.press("r")
  expect score(tab)[1] == "1:20"
}
