// The chalkboard, which has the mission, the score and the buttons.
import icons { Icon }
import ./device
import ./easel
import ./game
import ./keepsake
import ./rules/ending { Ending, Pilot }
import ./rules/mission { Mission }
import ./rules/notes { nearest_note }
import ./rules/roster { headcount }
import ./stories { clock_time }

// The countdown turns red with this many seconds left.
const last_seconds = 15

// A click that's this soon after another, and this near it, is the same press.
const second_click_ms = 1000.0
const second_click_pixels = 16.0

live agreed = game.flight.agreed()
live seconds_left = game.flight.seconds_left()

live nearest = nearest_note(game.notes, game.brush.tip).map(note => (note.owners(), note.words()))

// The click that began the flight, whose buttons then came under the pointer.
var launching_click: PointerEvent? = none

fn launch_by(click: PointerEvent, who: Pilot) {
  @launching_click = click
  game.launch(who)
}

// A page drops the second half of a double click by itself, but not if the browser counts the two
// clicks apart, as it does when they're a little slow. A key's click has no count, and no place.
fn is_second_click(click: PointerEvent) -> Bool {
  first = @launching_click else return false
  click.click_count > 0
    and click.time_stamp - first.time_stamp < second_click_ms
    and (click.client_x - first.client_x).hypot(click.client_y - first.client_y)
      < second_click_pixels
}

pub view Score() {
  live is_briefing = game.phase == :briefing

  <section class="score" aria-label="Score">
    <hgroup>
      <p>"{stories.heading(game.assignment)}, around {game.orders.planet.title}"</p>
      <h2>{game.orders.title}</h2>
    </hgroup>
    <dl>
      <div>
        if @is_briefing {
          <dt>"Gather"</dt>
          <dd>"{game.orders.goal} " <small>"of {headcount}"</small></dd>
        } else {
          <dt>"Agreed"</dt>
          <dd>"{@agreed} " <small>"need {game.orders.goal}"</small></dd>
        }
      </div>
      <div>
        <dt>"Splashdown in"</dt>
        <dd class.urgent={game.phase == :flying and @seconds_left <= last_seconds}>
          {clock_time(if @is_briefing { game.orders.seconds } else { @seconds_left })}
        </dd>
      </div>
    </dl>
    <progress
      aria-label="Answers that agree"
      max={game.orders.goal}
      value={if @is_briefing { 0 } else { @agreed }}
    ></progress>
  </section>
}

pub view Notice() {
  <section class="notice-board">
    <div role="status">
      match game.phase {
        :briefing => <Briefing/>
        :flying | :paused => <UnderWay/>
        :landed => if game.ending() is some(ending) { <Verdict ending={ending}/> }
      }
    </div>
    <div class="buttons" class.in-flight={game.is_under_way}><Buttons/><Keepsake/></div>
    if keepsake.has_failed {
      <p class="not-saved" role="alert">
        "That painting couldn't be saved. Try again in a moment."
      </p>
    }
    if game.is_under_way and @nearest is some((owners, words)) {
      <div class="nearest"><small>"Nearest the brush"</small><b>{owners}</b><i>{words}</i></div>
    }
  </section>
}

view Briefing() {
  if game.was_link_broken {
    <p class="no-launch">"There's no such launch. Here's another."</p>
  }
  <p>{stories.story(game.assignment)}</p>
  <p>"The beads shy away from your brush. Herd them into one flock before splashdown."</p>
  <Best/>
}

view Best() {
  spare = game.records.best(game.assignment) else return

  <p class="best">"Your best is {clock_time(spare)} to spare."</p>
}

// All that the chalkboard may say in a flight lies in one place, and just one is seen. So it always
// takes the same room, and the buttons don't move.
view UnderWay() {
  for pilot in Pilot.all {
    has_brush = game.pilot == pilot
    <div class="overlaid" class.seen={has_brush and game.phase == :flying}>
      <Advice pilot={pilot}/>
    </div>
    <div class="overlaid paused" class.seen={has_brush and game.phase == :paused}>
      <Paused pilot={pilot}/>
    </div>
  }
}

view Advice(pilot: Pilot) {
  <p class="advice">{stories.advice(game.assignment)}</p>
  match pilot {
    :player => <p>"You have the brush. Hold to press. A second is plenty."</p>
    :supervisor => <p>"The supervisor has the brush. Watch where she puts it."</p>
  }
}

view Paused(pilot: Pilot) {
  <h3>"Pencils down. The clock is stopped."</h3>
  match pilot {
    :player => <p>"You have the brush."</p>
    :supervisor => <p>"The supervisor has the brush."</p>
  }
}

view Verdict(ending: Ending) {
  match ending {
    :own_win => <Win words="Splashdown! It's home."><Best/></Win>
    :helped_win => <Win words="Splashdown! It's home.">
      <p>"The supervisor helped, so it sets no record."</p>
    </Win>
    :supervisors_win => <Win words="That's how it's done."><Best/></Win>
    :players_loss | :supervisors_loss => {
      <h3>"Too late. The capsule is waved off."</h3>
      <p>"The largest flock had {@agreed}, and it needed {game.orders.goal}."</p>
    }
  }
}

view Win(words: Str, children: view()) {
  <h3>{words}</h3>
  <p>"{@agreed} answers agreed, with {clock_time(@seconds_left)} to spare."</p>
  children()
}

view Buttons() {
  match game.phase {
    :briefing => {
      <button id="launch" class="primary" on.click={launch_by(event, :player)}>
        <Icon name={icons.paintbrush}/>"Launch"
      </button>
      <ShowMe/>
    }
    :flying | :paused => {
      <PauseOrResume/>
      <StartOver/>
      <PassBrush/>
    }
    :landed => {
      if game.ending() is some(ending) { <AfterLanding ending={ending}/> }
      if easel.finished is some(painting) {
        <button on.click={await keepsake.download(painting)}>
          <Icon name={icons.download}/>"Keep the painting"
        </button>
      }
    }
  }
}

// Just after the player's own win, that painting is still the one on show.
view Keepsake() {
  if game.phase == :flying or game.ending() == :own_win { return }

  painting = keepsake.latest_win else return

  <button class="keepsake" on.click={await keepsake.download(painting)}>
    <Icon name={icons.award}/>
    <span>"Keep your winning painting " <i>{painting.title()}</i></span>
  </button>
}

view AfterLanding(ending: Ending) {
  match ending {
    :own_win | :helped_win => {
      <Onward/>
      <button on.click={launch_by(event, :player)}>"Fly it again"</button>
    }
    :players_loss => {
      <button class="primary" on.click={launch_by(event, :player)}>"Try again"</button>
      <ShowMe/>
    }
    :supervisors_win | :supervisors_loss => <button
      class="primary"
      on.click={launch_by(event, :player)}
    >
      "My turn"
    </button>
  }
}

view Onward() {
  match game.assignment {
    :mission(won) => if won.next() is some(next) {
      <button class="primary" on.click={game.brief(:mission(next))}>"Next mission"</button>
    } else {
      <button class="primary" on.click={game.brief(:day(device.today()))}>"Today's launch"</button>
    }
    :day(won) => if game.records.unflown_before(won) is some(next) {
      <button class="primary" on.click={game.brief(:day(next))}>"Another launch"</button>
    }
  }
}

view ShowMe() {
  <button on.click={launch_by(event, :supervisor)}><Icon name={icons.glasses}/>"Show me"</button>
}

// It's one button, since a page drops a double click's second half if that lands on another.
view PauseOrResume() {
  live is_paused = game.phase == :paused

  <button class="pause" class.primary={@is_paused} on.click={game.pause_or_resume()}>
    <Icon name={if @is_paused { icons.play } else { icons.pause }}/>
    if @is_paused { "Carry on" } else { "Pause" }
  </button>
}

view StartOver() {
  <button on.click={if not is_second_click(event) { game.launch(:player) }}>
    <Icon name={icons.rotate_ccw}/>"Start over"
  </button>
}

view PassBrush() {
  <button class="pass-brush" on.click={if not is_second_click(event) { game.pass_brush() }}>
    if game.pilot == :player { "Help me" } else { "Take the brush" }
  </button>
}

pub view Missions() {
  <nav class="missions" aria-label="Missions">
    for mission in Mission.all {
      is_home = game.records.is_home(:mission(mission))
      <button
        aria-label="Mission {mission.number()}: {mission.title}{if is_home { ", brought home" } else { "" }}"
        aria-current={game.assignment == :mission(mission)}
        on.click={game.brief(:mission(mission))}
      >
        "{mission.number()}"
        if is_home { <Icon name={icons.star}/> }
      </button>
    }
  </nav>
}
