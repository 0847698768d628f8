// The mission or the day's launch that's on the page, and who is flying it.
import storage
import ./credit
import ./device
import ./hand
import ./link
import ./rules/assignment { Assignment }
import ./rules/brush { Brush }
import ./rules/ending { Ending, Pilot, ending_of }
import ./rules/flight { Flight }
import ./rules/logbook { Logbook }
import ./rules/notes { Note, notes_on }
import ./rules/rehearsal { Rehearsal }
import ./rules/supervisor { Supervisor }

// During a briefing the beads circle by themselves, and nothing counts.
pub type Phase = briefing | flying | paused | landed

live saved = storage.slot("logbook", Logbook {})
pub live records = @saved.value

pub var flight = Flight(opening().orders())
pub var phase = Phase.briefing
pub var pilot = Pilot.player

// This goes up whenever a flight begins, which tells the stage to lay a fresh sheet.
pub var sheet_number = 1

// The pencil's notes, for both the canvas and the chalkboard.
pub var notes = List<Note>()

// The address named no launch, and nothing has been launched or chosen since.
pub var was_link_broken = link.names_no_launch()

pub var supervisor = Supervisor()
var rehearsal = Rehearsal()

pub live orders = @flight.orders
pub live assignment = @flight.orders.assignment
pub live is_under_way = @phase is :flying | :paused
pub live is_playing = @phase == :flying and @pilot == :player
pub live brush = if @pilot == :supervisor { @supervisor.brush } else { hand.brush }

fn opening() -> Assignment {
  if link.day() is some(day) { :day(day) } else { @records.opening(device.today()) }
}

task keep_address {
  restart on @assignment

  link.point_to(@assignment)
}

pub fn brief(next: Assignment) {
  @was_link_broken = false
  deal(next)
}

fn deal(next: Assignment) {
  claim @flight.tick == 0 and not credit.was_helped

  @flight = Flight(next.orders())
  @notes = []
  @sheet_number += 1
  @phase = :briefing
  @pilot = :player
  credit.forget_help()
}

pub fn launch(who: Pilot) {
  brief(@assignment)
  @supervisor = Supervisor()
  @pilot = who
  @phase = :flying
  Window.focus("stage")
}

pub fn pause() {
  if @phase == :flying { @phase = :paused }
}

pub fn resume() {
  if @phase != :paused { return }
  @phase = :flying
  Window.focus("stage")
}

pub fn pause_or_resume() {
  if @phase == :paused { resume() } else { pause() }
}

pub fn pass_brush() {
  if not @is_under_way { return }
  change_pilot()

  // Left on a button, the focus would keep the arrows and Space from the brush.
  Window.focus("stage")
}

// This is apart from moving the focus, which runs handlers that a claim can't see past.
fn change_pilot() {
  claim @pilot != old @pilot

  // The flight holds the beads, the clock and the slips to come.
  claim identical(@flight, old @flight) and @phase == old @phase
  claim @sheet_number == old @sheet_number

  // So passing it there and back changes nothing, and can't hide the supervisor's help.
  claim identical(@supervisor, old @supervisor) and credit.was_helped == old credit.was_helped

  @pilot = if @pilot == :player { :supervisor } else { :player }
}

// Returns whether the beads moved. If that ends a flight, the stage has to land it.
pub fn tick() -> Bool {
  claim if old @phase == :paused {
    identical(@flight, old @flight) and identical(@supervisor, old @supervisor)
  }

  match @phase {
    :paused | :landed => return false
    :briefing if @flight.outcome() != :in_flight => {
      deal(@assignment)
      return false
    }
    :briefing => fly(Brush {})
    :flying => {
      ready_supervisor()
      fly(@brush)
    }
  }

  true
}

// Call this before each tick of a flight, whoever has the brush.
fn ready_supervisor() {
  claim identical(@flight, old @flight) and @phase == old @phase and @pilot == old @pilot

  // The supervisor's help is never forgotten, and nothing else is taken for it.
  claim credit.was_helped
    == (old credit.was_helped or (@pilot == :supervisor and @supervisor.brush.is_down))

  match @pilot {
    :supervisor => {
      @supervisor.guide(@flight)
      if @supervisor.brush.is_down { credit.note_help() }
    }

    // The supervisor's plans go stale once the beads move without her, and not at a pass.
    :player => @supervisor = Supervisor()
  }
}

// The claims in app.stet name this and `record_win`, to say when each may be called.
fn fly(held: Brush) {
  claim Flight.advance.calls.size == 1
  claim before Flight.advance(_, given) { identical(given, held) }

  @flight.advance(held)
}

// Call this once a frame, after its ticks.
pub fn update_notes() { @notes = notes_on(@flight, @brush.tip, edit @rehearsal) }

pub fn land() { @phase = :landed }

// How the flight ended, once it has landed.
pub fn ending() -> Ending? {
  if @phase == :landed { ending_of(@flight.outcome(), credit.was_helped, @pilot) } else { none }
}

pub fn record_win(flown: Assignment, spare: u16) { @saved.change(it => it.record(flown, spare)) }

// A key or a button that's let go in another window is never reported.
task pause_when_away {
  loop {
    await Window.wait_for(["blur"])
    hand.let_go()
    pause()
  }
}
