// The painting from the player's latest win can still be kept, just as she left it.
import test_tabs { BrowserTab, TestFile, becomes_true, css, wait }
import ./player { open_room, win }

with test_tabs

const offer = ".notice-board .keepsake"

// The mission that the chalkboard's offer names, if there's an offer.
fn offered(tab: BrowserTab) -> List<Text> { tab.texts(css("{offer} i")) }

// The one file that `press` downloads.
fn downloaded(tab: BrowserTab, press: fn()) -> TestFile {
  before = tab.downloads().size
  press()
  expect becomes_true(5s, () => tab.downloads().size == before + 1)
  tab.downloads()[before]
}

fn sheet_on_show(tab: BrowserTab) -> TestFile {
  downloaded(tab, () => tab.click("Keep the painting"))
}

// The files are too long to print when they differ.
fn expect_offer(tab: BrowserTab, title: Str, painting: TestFile) {
  expect offered(tab) == [title]
  taken = downloaded(tab, () => tab.click(css(offer)))
  is_same_picture = taken.body == painting.body
  expect taken.name == "{title}.png" and is_same_picture
}

test "the next mission's briefing opens at once, and offers the won painting again and again" {
  set_time_limit(240s)
  tab = open_room()
  win(tab, :earth)
  wait(9s)
  painting = sheet_on_show(tab)
  tab.click("Next mission")
  expect tab.texts(css("h2")) == ["Jumping the Gun"] and tab.is_visible("Launch")
  for _ in 0..2 {
    expect_offer(tab, "The Stragglers", painting)
    wait(1s)
  }
}
