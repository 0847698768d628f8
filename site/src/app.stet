import icons { Icon }
import widgets/shortcuts
import ./board
import ./game
import ./help { Handbook, Shortcut }
import ./sound
import ./stage { Stage }

var is_reading = false
var listener = shortcuts.Listener()

fn run(shortcut: Shortcut) {
  match shortcut {
    :pause_or_resume => if game.phase == :paused { game.resume() } else { game.pause() }
    :start_over => game.launch(:player)
    :open_handbook => {
      game.pause()
      @is_reading = true
    }
  }
}

view Page() {
  <main
    class="dark"
    on.keydown={
      if not event.repeat and @listener.press(event, help.commands) is some(shortcut) {
        run(shortcut)
      }
    }
  >
    <h1>"Until All the Answers Agree"</h1>
    <board.Score/>
    <Stage/>
    <board.Notice/>
    <footer>
      <board.Missions/>
      <div class="buttons">
        <button aria-label="Handbook" on.click={run(:open_handbook)}>
          <Icon name={icons.book_open}/><span>"Handbook"</span>
        </button>
        <button aria-label="Sound" aria-pressed={sound.is_on} on.click={sound.toggle()}>
          <Icon name={if sound.is_on { icons.volume_2 } else { icons.volume_x }}/>
          <span>"Sound"</span>
        </button>
      </div>
    </footer>
    if @is_reading { <Handbook on.close={@is_reading = false}/> }
  </main>
}
