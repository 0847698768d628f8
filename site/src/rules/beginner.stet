// The supervisor is far better than a person. These players only do as the pencil notes say, to one
// stray at a time, and are a third of a second slow to notice when a note changes. They read the
// notes that the page shows, which end at splashdown. The page never uses them.
import ./brush { Brush }
import ./flight { Flight }
import ./notes { Note, notes_on }
import ./orders { Orders }
import ./rehearsal { Rehearsal }
import ./roster { Woman }
import ./vector { Vector }

const reaction_ticks = 20

fn notes_shown(flight: Flight) -> List<Note> {
  var rehearsal = Rehearsal()
  notes_on(flight, Vector {}, edit rehearsal)
}

// How far in front of a stray the notes say to put the brush. They push until it's due to join.
fn advised_lead(note: Note) -> F64? {
  match try note.prospect {
    :behind | :falling_behind | :catching_up => 45.0
    :ahead | :pulling_ahead | :dropping_back => -45.0
    else => none
  }
}

fn hold_brush(edit flight: Flight, woman: Woman, lead: F64) {
  for _ in 0..reaction_ticks {
    motion = flight.sky.flock_of(woman)?.motion else return
    flight.advance(Brush {
      tip: motion.position + motion.velocity.with_length(lead),
      is_down: true,
    })
  }
}

// With a `sense` of -1, the player trusts instinct, and does the opposite of what the notes say.
// She rests for `rest_ticks` before each stroke.
pub fn played(orders: Orders, sense: F64, shuffle: Int = 0, rest_ticks: Int = 240) -> Flight {
  var flight = Flight(orders, shuffle: shuffle)
  while flight.outcome() == :in_flight {
    for _ in 0..rest_ticks { flight.advance(Brush {}) }
    stray = copy notes_shown(flight).first_where(note => advised_lead(note) is not none)
    woman = stray?.flock.members[0] else continue
    for _ in 0..3 {
      note = copy notes_shown(flight).first_where(it => it.flock.members.has(woman)) else break
      lead = advised_lead(note) else break
      hold_brush(edit flight, woman, lead * sense)
    }
  }

  flight
}
