// All that's drawn for one flight. It watches the flight, and never changes it.
import ./paint/beads
import ./paint/chatter { Chatter }
import ./paint/paintbrush
import ./paint/painting { Painting }
import ./paint/party { Party }
import ./paint/pencil
import ./paint/portrait { Mood }
import ./paint/room { Room }
import ./paint/shapes { Pen }
import ./paint/wash { Washes }
import ./rules/brush { Brush }
import ./rules/flight { Flight }
import ./rules/floor { Plan }
import ./rules/news { News }
import ./rules/notes { Note }
import ./rules/orbit { tick_seconds }
import ./rules/roster { Woman, headcount }
import ./rules/sky { Sky }
import ./rules/vector { Vector }

// Nobody moves her desk more often than this.
const reseating_ticks = 30

// The pencil marks are only drawn while there's a `brush`.
pub data Viewer { brush: Brush?, pointer: Vector?, text_size: F64 }

pub type Scene {
  sheet_pen: Pen,
  washes: Washes,
  room: Room,
  chatter: Chatter,
  party: Party? = none,
  ticks: Int = 0,
}

// `sheet_pen` paints on a fresh sheet.
pub fn Scene.new(sheet_pen: Pen, plan: Plan) -> Scene {
  Scene { sheet_pen, washes: Washes(), room: Room(plan), chatter: Chatter() }
}

// Call this after each tick in which the beads moved, with the sky as it was `before`.
pub fn Scene.follow(edit self, before: Sky, flight: Flight, happenings: [News]) {
  @washes.follow(flight.sky, @sheet_pen)
  for item in happenings {
    @chatter.hear(item)
    (woman, size) = match item {
      :slipped(her) => (her, 9.0)
      :strayed(her) => (her, 12.0)
      :joined(her, company) => (her, 5.0 + F64(company))
    }

    if before.motion_of(woman) is some(motion) {
      @washes.blot(@sheet_pen, woman, motion.position, size)
    }
  }
}

// Call this at every tick, since the room stays alive while the beads are still.
pub fn Scene.tick(edit self, flight: Flight, plan: Plan) {
  @ticks += 1
  if @ticks % reseating_ticks == 0 { @room.reseat(flight.sky, plan) }
  @room.shove()
  @chatter.tick()
}

// Call this once, after following the flight's last tick.
pub fn Scene.finish(edit self, flight: Flight) -> Painting {
  if flight.outcome() == :home {
    @party =
      Party(@room.places, @seconds(), Window.matches_media("(prefers-reduced-motion: reduce)"))
  }

  Painting(@sheet_pen, flight, edit @washes)
}

fn Scene.seconds(self) -> F64 { F64(@ticks) * tick_seconds }

pub fn Scene.draw(edit self, pen: Pen, flight: Flight, notes: [Note], viewer: Viewer) {
  if @party is some(celebration) { celebration.draw_floor(pen, @seconds()) }
  moods = List.filled_by(headcount, woman => @mood_of(woman, flight))
  @room.draw(pen, @seconds(), moods)
  @chatter.draw(pen, @room, viewer.text_size * 0.9)
  if flight.outcome() == :in_flight { @draw_sky(pen, flight.sky, notes, viewer) }
  if @party is some(celebration) { celebration.draw_air(pen, flight.sky, @seconds()) }
}

fn Scene.draw_sky(self, pen: Pen, sky: Sky, notes: [Note], viewer: Viewer) {
  @washes.draw_tails(pen)
  if viewer.pointer is some(place) { @room.introduce(pen, sky, place, viewer.text_size) }
  held = viewer.brush else return beads.draw(pen, sky, Brush {})
  paintbrush.draw_reach(pen, held, @seconds())
  pencil.draw_courses(pen, notes)
  beads.draw(pen, sky, held)
  paintbrush.draw(pen, held)
  pencil.draw_labels(pen, notes, viewer.text_size)
}

fn Scene.mood_of(self, woman: Woman, flight: Flight) -> Mood {
  match flight.outcome() {
    :home => :cheering
    :too_late => :glum
    :in_flight => {
      flock = flight.sky.flock_of(woman) else return :sharpening
      if @chatter.is_owning_up(woman) { return :flustered }
      if flock.members.size > 1 { :content } else { :working }
    }
  }
}
