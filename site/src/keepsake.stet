// The painting from the player's latest win, which outlasts its sheet until the page is reloaded,
// and the saving of any painting.
import browser
import ./game
import ./paint/painting { Painting }

pub var latest_win: Painting? = none

// The last painting that was asked for couldn't be had.
pub var has_failed = false

task forget_failure {
  restart on game.sheet_number, game.phase

  @has_failed = false
}

pub fn set_aside(painting: Painting) { @latest_win = painting }

pub fn download(painting: Painting) {
  @has_failed = false
  picture = (await painting.png()) else {
    @has_failed = true
    return
  }

  Files.download(File([picture], "{painting.title()}.png", type: "image/png"))
}
