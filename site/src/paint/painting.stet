// A finished sheet. A restart of the browser's graphics wipes every canvas, so this holds none.
import browser
import ../rules/flight { Flight }
import ../rules/roster { headcount }
import ./shapes { Pen }
import ./sheet
import ./wash { Washes }

// There are no `pixels` if the sheet was lost just as the flight ended.
pub type Painting { flight: Flight, pixels: ImageData? }

// Finishes the sheet that `pen` paints on.
pub fn Painting.new(pen: Pen, flight: Flight, edit washes: Washes) -> Painting {
  finish(pen, flight, edit washes)
  Painting { flight, pixels: pixels_of(pen.canvas) }
}

pub fn Painting.title(self) -> Text { @flight.orders.title }

// The beads dry where they are, and the caption is written.
fn finish(pen: Pen, flight: Flight, edit washes: Washes) {
  for woman in 0..headcount {
    if flight.sky.motion_of(woman) is some(motion) {
      washes.blot(pen, woman, motion.position, 10.0)
    }
  }

  sheet.inscribe(pen, "{flight.orders.title}, in which {flight.agreed()} of {headcount} agreed")
}

pub fn Painting.lay(self, pen: Pen) {
  if @pixels is some(pixels) {
    sheet.stretch(pen)
    pen.put_image_data(pixels, 0, 0)
  } else {
    var washes = Washes()
    sheet.lay_fresh(pen, @flight.orders)
    finish(pen, @flight, edit washes)
  }
}

// This is none rather than blank.
pub fn Painting.png(self) -> Blob? {
  pen = try spare_pen()
  @lay(pen)
  if is_blank(pen) { return none }
  await pen.canvas.blob("image/png")
}

// It's read through a copy, since a browser takes a canvas off the GPU if that's often read.
fn pixels_of(canvas: HTMLCanvasElement) -> ImageData? {
  pen = try spare_pen()
  pen.draw_image(canvas, 0, 0)
  if is_blank(pen) { none } else { pen.get_image_data(0, 0, sheet.pixels, sheet.pixels) }
}

fn spare_pen() -> Pen? {
  canvas = document.create_element("canvas")
  canvas.width = sheet.pixels
  canvas.height = sheet.pixels
  canvas.get_context("2d", will_read_frequently: true)
}

// Nothing shows through the middle of a sheet.
fn is_blank(pen: Pen) -> Bool {
  pen.get_image_data(sheet.pixels / 2, sheet.pixels / 2, 1, 1).data.list()[3] < 128
}
