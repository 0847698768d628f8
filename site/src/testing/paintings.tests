// Saving paintings, and the chalkboard's offer of the winning one.
import test_tabs { BrowserTab, TestFile, becomes_true, css, wait }
import ./playing { wait_for_landing }

pub const offer = ".notice-board .keepsake"

// The mission that the chalkboard's offer names, if there's an offer.
pub fn offered(tab: BrowserTab) -> List<Text> { tab.texts(css("{offer} i")) }

// The one file that `press` downloads.
pub fn downloaded(tab: BrowserTab, press: fn()) -> TestFile {
  before = tab.downloads().size
  press()
  expect becomes_true(5s, () => tab.downloads().size == before + 1)
  tab.downloads()[before]
}

pub fn sheet_on_show(tab: BrowserTab) -> TestFile {
  downloaded(tab, () => tab.click("Keep the painting"))
}

// Every bead paints at every tick, so two flights only leave the same painting if they went the
// same way throughout.
pub fn final_painting(tab: BrowserTab) -> TestFile {
  wait_for_landing(tab)
  sheet_on_show(tab)
}

// The files are too long to print when they differ.
pub fn expect_offer(tab: BrowserTab, title: Str, painting: TestFile) {
  expect offered(tab) == [title]
  taken = downloaded(tab, () => tab.click(css(offer)))
  is_same_picture = taken.body == painting.body
  expect taken.name == "{title}.png" and is_same_picture
}

// The offer is whole, on the screen, on the chalkboard, and clear of everything else.
pub fn expect_offer_to_fit(tab: BrowserTab, width: F64, height: F64) {
  wait(250ms)
  (box, board) = (tab.bounding_box(css(offer)), tab.bounding_box(css(".notice-board")))
  expect 0.0 <= board.x <= box.x and box.x + box.width <= board.x + board.width <= width
  expect 0.0 <= board.y <= box.y and box.y + box.height <= board.y + board.height <= height
  expect not tab.overflows_horizontally(css(offer)) and not tab.overflows_horizontally(css("html"))
  others = css("#stage, .score, [role=status] :is(h3, p), button:not(.keepsake), .missions svg")
  expect not tab.bounding_boxes(others).any(other => other.overlaps(box))
  expect tab.bounding_box(css("main")).height <= height
}
