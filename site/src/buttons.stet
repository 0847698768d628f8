// The chalkboard's buttons. A second click on the same spot should never surprise the player, so
// if you add a button, keep these rules. buttons.tests tries them in eleven windows.
// - A button that launches is a LaunchButton, which remembers its click.
// - A button that's shown in flight may come under that click. Unless it does no harm, as Pause
//   doesn't, it's a GuardedButton.
// - No button moves until the flight is over. A label that changes needs a fixed width, and nothing
//   above the buttons may change its height. The last section of style.css has all that it takes.
import icons { Icon }
import ./device
import ./easel
import ./game
import ./keepsake
import ./rules/ending { Ending, Pilot }

// A click that's this soon after another, and this near it, is the same press.
const second_click_ms = 1000.0
const second_click_pixels = 16.0

// The click that began the flight, whose buttons then came under the pointer.
var launching_click: PointerEvent? = none

view LaunchButton(pilot: Pilot, children: view(), ...button) {
  <button
    ...
    on.click={
      @launching_click = event
      game.launch(pilot)
    }
  >
    children()
  </button>
}

// It ignores the second half of the click that launched.
view GuardedButton(children: view(), on.press, ...button) {
  <button ... on.click={if not is_second_click(event) { on.press() }}>
    children()
  </button>
}

// A page drops the second half of a double click by itself, but not if the browser counts the two
// clicks apart, as it does when they're a little slow. A key's click has no count, and no place.
fn is_second_click(click: PointerEvent) -> Bool {
  first = @launching_click else return false
  click.click_count > 0
    and click.time_stamp - first.time_stamp < second_click_ms
    and (click.client_x - first.client_x).hypot(click.client_y - first.client_y)
      < second_click_pixels
}

pub view Buttons() {
  <div class="buttons" class.in-flight={game.is_under_way}>
    match game.phase {
      :briefing => <BeforeLaunch/>
      :flying | :paused => <InFlight/>
      :landed => if game.ending() is some(ending) { <AfterLanding ending={ending}/> }
    }
    <Offer/>
  </div>
}

view BeforeLaunch() {
  <LaunchButton pilot={:player} id="launch" class="primary">
    <Icon name={icons.paintbrush}/>"Launch"
  </LaunchButton>
  <ShowMe/>
}

view ShowMe() {
  <LaunchButton pilot={:supervisor}><Icon name={icons.glasses}/>"Show me"</LaunchButton>
}

view InFlight() {
  <PauseOrResume/>
  <GuardedButton on.press={game.launch(:player)}>
    <Icon name={icons.rotate_ccw}/>"Start over"
  </GuardedButton>
  <GuardedButton class="pass-brush" on.press={game.pass_brush()}>
    if game.pilot == :player { "Help me" } else { "Take the brush" }
  </GuardedButton>
}

// It's one button, since a page drops a double click's second half if that lands on another.
view PauseOrResume() {
  live is_paused = game.phase == :paused

  <button class="pause" class.primary={@is_paused} on.click={game.pause_or_resume()}>
    <Icon name={if @is_paused { icons.play } else { icons.pause }}/>
    if @is_paused { "Carry on" } else { "Pause" }
  </button>
}

view AfterLanding(ending: Ending) {
  match ending {
    :own_win | :helped_win => {
      <Onward/>
      <LaunchButton pilot={:player}>"Fly it again"</LaunchButton>
    }
    :players_loss => {
      <LaunchButton pilot={:player} class="primary">"Try again"</LaunchButton>
      <ShowMe/>
    }
    :supervisors_win | :supervisors_loss => {
      <LaunchButton pilot={:player} class="primary">"My turn"</LaunchButton>
    }
  }
  if easel.finished is some(painting) {
    <button on.click={await keepsake.download(painting)}>
      <Icon name={icons.download}/>"Keep the painting"
    </button>
  }
}

view Onward() {
  match game.assignment {
    :mission(won) => if won.next() is some(next) {
      <button class="primary" on.click={game.brief(:mission(next))}>"Next mission"</button>
    } else {
      <button class="primary" on.click={game.brief(:day(device.today()))}>"Today's launch"</button>
    }
    :day(won) => if game.records.unflown_before(won) is some(next) {
      <button class="primary" on.click={game.brief(:day(next))}>"Another launch"</button>
    }
  }
}

// The offer of the winning painting. Just after the player's own win, that's the one on show.
view Offer() {
  if game.phase == :flying or game.ending() == :own_win { return }

  painting = keepsake.latest_win else return

  <button class="keepsake" on.click={await keepsake.download(painting)}>
    <Icon name={icons.award}/>
    <span>"Keep your winning painting " <i>{painting.title()}</i></span>
  </button>
}
