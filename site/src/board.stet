// The chalkboard, which has the mission, the score and the buttons.
import icons { Icon }
import ./buttons { Buttons }
import ./game
import ./keepsake
import ./rules/ending { Ending, Pilot }
import ./rules/mission { Mission }
import ./rules/notes { nearest_note }
import ./rules/roster { headcount }
import ./stories { clock_time }

// The countdown turns red with this many seconds left.
const last_seconds = 15

live agreed = game.flight.agreed()
live seconds_left = game.flight.seconds_left()

live nearest = nearest_note(game.notes, game.brush.tip).map(note => (note.owners(), note.words()))

pub view Score() {
  live is_briefing = game.phase == :briefing

  <section class="score" aria-label="Score">
    <hgroup>
      <p>"{stories.heading(game.assignment)}, around {game.orders.planet.title}"</p>
      <h2>{game.orders.title}</h2>
    </hgroup>
    <dl>
      <div>
        if @is_briefing {
          <dt>"Gather"</dt>
          <dd>"{game.orders.goal} " <small>"of {headcount}"</small></dd>
        } else {
          <dt>"Agreed"</dt>
          <dd>"{@agreed} " <small>"need {game.orders.goal}"</small></dd>
        }
      </div>
      <div>
        <dt>"Splashdown in"</dt>
        <dd class.urgent={game.phase == :flying and @seconds_left <= last_seconds}>
          {clock_time(if @is_briefing { game.orders.seconds } else { @seconds_left })}
        </dd>
      </div>
    </dl>
    <progress
      aria-label="Answers that agree"
      max={game.orders.goal}
      value={if @is_briefing { 0 } else { @agreed }}
    ></progress>
  </section>
}

pub view Notice() {
  <section class="notice-board">
    <div role="status">
      match game.phase {
        :briefing => <Briefing/>
        :flying | :paused => <UnderWay/>
        :landed => if game.ending() is some(ending) { <Verdict ending={ending}/> }
      }
    </div>
    <Buttons/>
    if keepsake.has_failed {
      <p class="not-saved" role="alert">
        "That painting couldn't be saved. Try again in a moment."
      </p>
    }
    if game.is_under_way and @nearest is some((owners, words)) {
      <div class="nearest"><small>"Nearest the brush"</small><b>{owners}</b><i>{words}</i></div>
    }
  </section>
}

view Briefing() {
  if game.was_link_broken {
    <p class="no-launch">"There's no such launch. Here's another."</p>
  }
  <p>{stories.story(game.assignment)}</p>
  <p>"The beads shy away from your brush. Herd them into one flock before splashdown."</p>
  <Best/>
}

view Best() {
  spare = game.records.best(game.assignment) else return

  <p class="best">"Your best is {clock_time(spare)} to spare."</p>
}

// All that the chalkboard may say in a flight lies in one place, and just one is seen. So it always
// takes the same room, and the buttons don't move.
view UnderWay() {
  for pilot in Pilot.all {
    has_brush = game.pilot == pilot
    <div class="overlaid" class.seen={has_brush and game.phase == :flying}>
      <Advice pilot={pilot}/>
    </div>
    <div class="overlaid room-for-offer" class.seen={has_brush and game.phase == :paused}>
      <Paused pilot={pilot}/>
    </div>
  }
}

view Advice(pilot: Pilot) {
  <p class="advice">{stories.advice(game.assignment)}</p>
  match pilot {
    :player => <p>"You have the brush. Hold to press. A second is plenty."</p>
    :supervisor => <p>"The supervisor has the brush. Watch where she puts it."</p>
  }
}

view Paused(pilot: Pilot) {
  <h3>"Pencils down. The clock is stopped."</h3>
  match pilot {
    :player => <p>"You have the brush."</p>
    :supervisor => <p>"The supervisor has the brush."</p>
  }
}

view Verdict(ending: Ending) {
  match ending {
    :own_win => <Win words="Splashdown! It's home."><Best/></Win>
    :helped_win => <Win words="Splashdown! It's home.">
      <p>"The supervisor helped, so it sets no record."</p>
    </Win>
    :supervisors_win => <Win words="That's how it's done."><Best/></Win>
    :players_loss | :supervisors_loss => {
      <h3>"Too late. The capsule is waved off."</h3>
      <p>"The largest flock had {@agreed}, and it needed {game.orders.goal}."</p>
    }
  }
}

view Win(words: Str, children: view()) {
  <h3>{words}</h3>
  <p>"{@agreed} answers agreed, with {clock_time(@seconds_left)} to spare."</p>
  children()
}

pub view Missions() {
  <nav class="missions" aria-label="Missions">
    for mission in Mission.all {
      is_home = game.records.is_home(:mission(mission))
      <button
        aria-label="Mission {mission.number()}: {mission.title}{if is_home { ", brought home" } else { "" }}"
        aria-current={game.assignment == :mission(mission)}
        on.click={game.brief(:mission(mission))}
      >
        "{mission.number()}"
        if is_home { <Icon name={icons.star}/> }
      </button>
    }
  </nav>
}
