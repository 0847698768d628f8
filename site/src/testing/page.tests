// Opening the page, and reading its chalkboard, its calendar and what it has saved.
import test_tabs { BrowserTab, css, open_tab, wait }
import ../rules/day { Day }

// The chalkboard's verdicts.
pub const won = "Splashdown! It's home."
pub const shown = "That's how it's done."
pub const lost = "Too late. The capsule is waved off."

// The page at four frames a second, each of which is then fifteen ticks.
pub fn open_room(address: Str = "/", browser: Str = "tab") -> BrowserTab {
  tab = open_tab(address, browser: browser)
  tab.set_frame_rate(4)
  wait(500ms)
  tab
}

pub fn title(tab: BrowserTab) -> Text { tab.texts(css(".score h2"))[0] }

// How many agree, and the countdown.
pub fn score(tab: BrowserTab) -> List<Text> { tab.texts(css(".score dd")) }

pub fn notice(tab: BrowserTab) -> List<Text> { tab.texts(css(".notice-board :is(h3, p)")) }

pub fn buttons(tab: BrowserTab) -> List<Text> { tab.texts(css(".notice-board button")) }

// Whose the beads nearest the brush are, and what the pencil says of them.
pub fn nearest(tab: BrowserTab) -> List<Text> { tab.texts(css(".nearest :is(b, i)")) }

// Clicks wherever the pointer is.
pub fn click_on_the_spot(tab: BrowserTab) {
  tab.pointer_down()
  tab.pointer_up()
}

// Presses Tab until the target has the focus.
pub fn tab_to(tab: BrowserTab, target: Str) {
  for _ in 0..20 {
    if not tab.is_focused(target) { tab.press("tab") }
  }

  expect tab.is_focused(target)
}

// Opens a day's briefing by the calendar.
pub fn choose(tab: BrowserTab, day: Day) {
  tab.click("Calendar")
  while not tab.has_text(css(".calendar h2"), day.month_name()) { tab.click("Next month") }
  tab.click(css("#day-{day.code()}"))
}

// What the open calendar counts.
pub fn days_home(tab: BrowserTab) -> Text { tab.texts(css(".calendar p"))[0] }

pub fn marked_today(tab: BrowserTab) -> Text { tab.name_of(css(".days [aria-current=date]")) }

// Saves these seconds to spare, each under a mission's name or a day's code. The JSON is spelled
// out and not made by a Logbook, so that the tests notice if players' records would no longer open.
pub fn save_bests(tab: BrowserTab, bests: [(Text, Int)]) {
  entries = bests.map(((name, spare)) => "\"{name}\":{spare}").join(",")
  tab.store(:local, "logbook", "\{\"spare_seconds\":\{{entries}}}")
}

pub fn saved_logbook(tab: BrowserTab) -> Text? { tab.stored(:local, "logbook") }
