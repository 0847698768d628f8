import icons { Icon }
import widgets/shortcuts
import ./board
import ./calendar { Calendar }
import ./credit
import ./game
import ./hand
import ./help { Handbook, Shortcut }
import ./keepsake
import ./rules/day { Day }
import ./rules/flight { Flight }
import ./rules/logbook { Logbook }
import ./rules/sky { Sky }
import ./sound
import ./stage { Stage }

// The page gives no secret help either. A sky only changes through its flight, which is only flown
// with the brush that's on show, or with none during a briefing.
claim never uses Sky.advance except [Flight.advance]
claim never uses Sky.slip except [Flight.advance]
claim never uses Flight.advance except [game.fly]

claim before game.fly(held) {
  if game.phase == :briefing {
    not held.is_down
  } else {
    game.phase == :flying and identical(held, game.brush)
  }
}

claim before game.fly(held) {
  if game.phase == :flying and game.pilot == :player { identical(held, hand.brush) }
}

// While the supervisor has the brush, the player's pushes nothing, and no help goes unnoticed.
claim before game.fly(held) {
  if game.phase == :flying and game.pilot == :supervisor {
    identical(held, game.supervisor.brush) and (credit.was_helped or not held.is_down)
  }
}

// Nothing else counts as the supervisor's help, and only a new flight forgets it.
claim before credit.note_help() { game.pilot == :supervisor and game.supervisor.brush.is_down }
claim before credit.forget_help() { game.flight.tick == 0 }

// However it's reached, the page deals each mission and each day the one way that the supervisor is
// tested to win.
claim before Flight.new(orders, shuffle) {
  shuffle == 0 and identical(orders, orders.assignment.orders())
}

// No flight lands but by the function that credits a win.
claim never uses game.land except [stage.land]

// Only the player's own wins go in the logbook.
claim never uses Logbook.record except [game.record_win]
claim before game.record_win(_, _) { game.flight.outcome() == :home and not credit.was_helped }

// A win goes under what was flown, whatever the date or the address is by then.
claim before game.record_win(credited, _) { credited == game.flight.orders.assignment }

// No other flight's painting takes the place of the player's latest win's.
claim before keepsake.set_aside(_) { game.flight.outcome() == :home and not credit.was_helped }

// A file is only saved by way of the check that its painting isn't blank.
claim never uses Files.download except [keepsake.download]

var is_reading = false
var is_choosing = false
var listener = shortcuts.Listener()

fn run(shortcut: Shortcut) {
  match shortcut {
    :pause_or_resume => game.pause_or_resume()
    :pass_brush => if not @is_reading and not @is_choosing { game.pass_brush() }
    :start_over => game.launch(:player)
    :open_handbook => {
      game.pause()
      @is_reading = true
    }
  }
}

fn open_calendar() {
  game.pause()
  @is_choosing = true
}

fn choose(day: Day) {
  @is_choosing = false
  game.brief(:day(day))
  Window.focus("launch")
}

view Page() {
  <main
    class="dark"
    on.keydown={
      if not event.repeat and @listener.press(event, help.commands) is some(shortcut) {
        run(shortcut)
      }
    }
  >
    <h1>"Until All the Answers Agree"</h1>
    <board.Score/>
    <Stage/>
    <board.Notice/>
    <footer>
      <board.Missions/>
      <div class="buttons">
        <button class="open-calendar" aria-label="Calendar" on.click={open_calendar()}>
          <Icon name={icons.calendar_days}/><span>"Calendar"</span>
        </button>
        <button aria-label="Handbook" on.click={run(:open_handbook)}>
          <Icon name={icons.book_open}/><span>"Handbook"</span>
        </button>
        <button aria-label="Sound" aria-pressed={sound.is_on} on.click={sound.toggle()}>
          <Icon name={if sound.is_on { icons.volume_2 } else { icons.volume_x }}/>
          <span>"Sound"</span>
        </button>
      </div>
    </footer>
    if @is_reading { <Handbook on.close={@is_reading = false}/> }
    if @is_choosing {
      <Calendar on.choose={choose(value)} on.close={@is_choosing = false}/>
    }
  </main>
}
