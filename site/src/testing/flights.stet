// Flying and reading a flight with no page.
import ../rules/brush { Brush }
import ../rules/flight { Flight }
import ../rules/notes { Note, notes_on }
import ../rules/orbit { ticks_per_second }
import ../rules/orders { Orders }
import ../rules/rehearsal { Rehearsal }
import ../rules/supervisor { Supervisor }
import ../rules/vector { Vector }

// The pencil's notes, as the page would show them now.
pub fn notes_shown(flight: Flight) -> List<Note> {
  var rehearsal = Rehearsal()
  notes_on(flight, Vector {}, edit rehearsal)
}

pub fn ringed_note(notes: [Note]) -> read Note {
  notes.first_where(note => note.is_ringed) else panic("no flock is ringed")
}

pub fn leave_alone(edit flight: Flight, ticks: Int) {
  for _ in 0..ticks { flight.advance(Brush {}) }
}

pub fn left_alone(orders: Orders, seconds: Int, shuffle: Int = 0) -> Flight {
  var flight = Flight(orders, shuffle: shuffle)
  leave_alone(edit flight, seconds * ticks_per_second)
  flight
}

// A supervisor who is new to the flight has it for `ticks`, or until it's over. `watch` sees the
// flight and her brush after each tick. Returns her brush as she leaves it.
pub fn supervise(edit flight: Flight, ticks: Int, watch: fn(Flight, Brush) = look_away) -> Brush {
  var supervisor = Supervisor()
  for _ in 0..ticks {
    if flight.outcome() != :in_flight { break }
    supervisor.guide(flight)
    flight.advance(supervisor.brush)
    watch(flight, supervisor.brush)
  }

  supervisor.brush
}

// The flight once the supervisor has flown the rest of it.
pub fn supervised(take flight: Flight, watch: fn(Flight, Brush) = look_away) -> Flight {
  _ = supervise(edit flight, flight.ticks_left(), watch: watch)
  flight
}

pub fn look_away(_: Flight, _: Brush) {}
