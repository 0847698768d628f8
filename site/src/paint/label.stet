// A few words on a slip of paper.
import browser
import ../rules/vector { Vector }
import ./shapes { Pen, fill, stroke }

pub const typeface = "'Iowan Old Style', 'Palatino Linotype', Georgia, 'Liberation Serif', serif"

// It's centered on `place`, unless that would take it off the side of the canvas.
pub fn draw(pen: Pen, words: Str, place: Vector, size: F64, color: Str) {
  pen.font = "italic 600 {size}px {typeface}"
  pen.text_align = :center
  pen.text_baseline = :middle
  width = pen.measure_text(words).width + size * 0.9
  room = (F64(pen.canvas.width) / pen.get_transform().a - width) / 2.0 - 4.0
  x = place.x.clamp(-room, room)

  pen.begin_path()
  pen.round_rect(x - width / 2.0, place.y - size * 0.7, width, size * 1.4, [size * 0.35])
  fill(pen, "#fffdf6f0")
  stroke(pen, color, 1.2)
  pen.fill_style = color
  pen.fill_text(words, x, place.y + size * 0.04)
}
