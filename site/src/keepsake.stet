// The painting from the player's latest win, which outlasts its sheet until the page is reloaded.
import browser

pub data Painting { title: Text, canvas: HTMLCanvasElement }

pub var latest_win: Painting? = none

// The copy is made at once, since the very next press may wipe the sheet.
pub fn set_aside(sheet: Painting) {
  canvas = document.create_element("canvas")
  canvas.width = sheet.canvas.width
  canvas.height = sheet.canvas.height

  // This keeps it off the GPU, where a phone may drop it while the page is in the background.
  pen = canvas.get_context("2d", will_read_frequently: true) else panic("can't copy the painting")
  pen.draw_image(sheet.canvas, 0, 0)
  @latest_win = Painting { title: sheet.title, canvas }
}

pub fn Painting.download(self) {
  picture = (await @canvas.blob("image/png")) else return
  Files.download(File([picture], "{@title}.png", type: "image/png"))
}
