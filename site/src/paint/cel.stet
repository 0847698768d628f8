// A small picture that's kept until its pose changes, like an animator's cel. Drawing sixty women
// afresh took half of every frame.
import browser
import ./shapes { Pen }

// A cel covers this much of the room, with its origin in the middle.
const extent = 112.0

pub type Cel { canvas: HTMLCanvasElement, pose: Int }

pub fn Cel.new() -> Cel { Cel { canvas: document.create_element("canvas"), pose: -1 } }

// Draws the cel at the pen's origin. It first calls `paint` if the pose or the scale is a new one.
pub fn Cel.draw(edit self, pen: Pen, pose: Int, paint: fn(Pen)) {
  matrix = pen.get_transform()
  half = (extent * matrix.a / 2.0).to_int_clamped(low: 1)
  if pose != @pose or @canvas.width != 2 * half {
    @pose = pose
    @canvas.width = 2 * half
    @canvas.height = 2 * half
    own_pen = @canvas.get_context("2d") else return
    own_pen.set_transform(matrix.a, 0, 0, matrix.a, half, half)
    own_pen.line_cap = :round
    own_pen.line_join = :round
    paint(own_pen)
  }

  // It stays sharp only if it's copied to whole pixels.
  pen.save()
  pen.reset_transform()
  pen.draw_image(@canvas, matrix.e.round() - F64(half), matrix.f.round() - F64(half))
  pen.restore()
}
