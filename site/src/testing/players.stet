// Two simulated people, since the supervisor is far better than one. They go by the pencil notes
// that the page shows, one stray at a time, and are a third of a second slow to notice a change.
import ../rules/brush { Brush }
import ../rules/flight { Flight }
import ../rules/notes { Note }
import ../rules/orders { Orders }
import ../rules/roster { Woman }
import ./flights { leave_alone, notes_shown }

// The beginner does as the notes say. The chaser trusts instinct, and does the opposite.
pub type Player = beginner | chaser

const reaction_ticks = 20

// How far in front of a stray the notes say to put the brush. They push until it's due to join.
fn advised_lead(note: Note) -> F64? {
  match try note.prospect {
    :behind | :falling_behind | :catching_up => 45.0
    :ahead | :pulling_ahead | :dropping_back => -45.0
    else => none
  }
}

fn hold_brush(edit flight: Flight, woman: Woman, lead: F64) {
  for _ in 0..reaction_ticks {
    motion = flight.sky.flock_of(woman)?.motion else return
    flight.advance(Brush {
      tip: motion.position + motion.velocity.with_length(lead),
      is_down: true,
    })
  }
}

// Plays a whole flight, with a rest of `rest_ticks` before each stroke.
pub fn Player.wins(self, orders: Orders, shuffle: Int = 0, rest_ticks: Int = 240) -> Bool {
  var flight = Flight(orders, shuffle: shuffle)
  while flight.outcome() == :in_flight {
    leave_alone(edit flight, rest_ticks)
    stray = copy notes_shown(flight).first_where(note => advised_lead(note) is not none)
    woman = stray?.flock.members[0] else continue
    for _ in 0..3 {
      note = copy notes_shown(flight).first_where(it => it.flock.members.has(woman)) else break
      lead = advised_lead(note) else break
      hold_brush(edit flight, woman, if self == :beginner { lead } else { -lead })
    }
  }

  flight.outcome() == :home
}
