// All that's drawn for one flight. It watches the flight, and never changes it.
import ./paint/beads
import ./paint/paintbrush
import ./paint/pencil
import ./paint/portrait { Mood }
import ./paint/room { Room }
import ./paint/shapes { Pen }
import ./paint/sheet
import ./paint/wash { Washes }
import ./rules/brush { Brush }
import ./rules/flight { Flight }
import ./rules/floor { Plan }
import ./rules/notes { notes_on }
import ./rules/orbit { tick_seconds }
import ./rules/roster { Woman }
import ./rules/vector { Vector }

// Nobody moves her desk more often than this.
const reseating_ticks = 30

// The pencil marks are only drawn while there's a `brush`.
pub data Viewer { brush: Brush?, pointer: Vector, text_size: F64 }

pub type Scene { painting: Pen, washes: Washes, room: Room, ticks: Int = 0 }

pub fn Scene.new(painting: Pen, flight: Flight, plan: Plan) -> Scene {
  sheet.lay_fresh(painting, flight.mission)
  Scene { painting, washes: Washes(), room: Room(plan) }
}

// Call this after each tick in which the beads moved.
pub fn Scene.follow(edit self, flight: Flight) { @washes.follow(flight.sky, @painting) }

// Call this at every tick, since the room stays alive while the beads are still.
pub fn Scene.tick(edit self, flight: Flight, plan: Plan) {
  @ticks += 1
  if @ticks % reseating_ticks == 0 { @room.reseat(flight.sky, plan) }
  @room.shove()
}

pub fn Scene.draw(self, pen: Pen, flight: Flight, viewer: Viewer) {
  seconds = F64(@ticks) * tick_seconds
  @room.draw(pen, seconds, woman => mood_of(woman, flight))
  @washes.draw_tails(pen)
  if viewer.brush is some(held) {
    remarks = notes_on(flight.sky, held.tip)
    paintbrush.draw_reach(pen, held, seconds)
    pencil.draw_courses(pen, remarks)
    beads.draw(pen, flight.sky, held)
    paintbrush.draw(pen, held)
    pencil.draw_labels(pen, remarks, viewer.text_size)
  } else {
    beads.draw(pen, flight.sky, Brush {})
  }

  @room.introduce(pen, flight.sky, viewer.pointer, viewer.text_size)
}

fn mood_of(woman: Woman, flight: Flight) -> Mood {
  match flight.outcome() {
    :home => :cheering
    :too_late => :glum
    :in_flight => {
      flock = flight.sky.flock_of(woman) else return :sharpening
      if flock.members.size > 1 { :content } else { :working }
    }
  }
}
