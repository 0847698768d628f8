// All that's drawn for one flight. It watches the flight, and never changes it.
import ./paint/beads
import ./paint/paintbrush
import ./paint/pencil
import ./paint/shapes { Pen }
import ./paint/sheet
import ./paint/wash { Washes }
import ./rules/brush { Brush }
import ./rules/flight { Flight }
import ./rules/notes { notes_on }
import ./rules/orbit { tick_seconds }

pub type Scene { painting: Pen, washes: Washes, seconds: F64 = 0.0 }

pub fn Scene.new(painting: Pen, flight: Flight) -> Scene {
  sheet.lay_fresh(painting, flight.mission)
  Scene { painting, washes: Washes() }
}

// Call this after each tick in which the beads moved.
pub fn Scene.follow(edit self, flight: Flight) {
  @seconds += tick_seconds
  @washes.follow(flight.sky, @painting)
}

pub fn Scene.draw(self, pen: Pen, flight: Flight, brush: Brush?, text_size: F64) {
  @washes.draw_tails(pen)
  held = brush else return beads.draw(pen, flight.sky, Brush {})
  remarks = notes_on(flight.sky, held.tip)
  paintbrush.draw_reach(pen, held, @seconds)
  pencil.draw_courses(pen, remarks)
  beads.draw(pen, flight.sky, held)
  paintbrush.draw(pen, held)
  pencil.draw_labels(pen, remarks, text_size)
}
