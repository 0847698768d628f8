// The calendar of launches. Its days belong to no year, so it has no weekdays.
import icons { Icon }
import widgets/dialog
import widgets/list_keys
import ./device
import ./game
import ./rules/day { Day, day_count, days_in, days_of }

const days_in_row = 7

// Where a key takes the cursor.
fn moved(cursor: Day, key: Str) -> Day? {
  match list_keys.move_for(key, :row) {
    some(:next) => return cursor.plus_days(1)
    some(:previous) => return cursor.plus_days(-1)
    else => {}
  }

  match try list_keys.move_for(key, :column) {
    :next => cursor.plus_days(days_in_row)
    :previous => cursor.plus_days(-days_in_row)
    :first => Day { ..cursor, date: 1 }
    :last => Day { ..cursor, date: days_in(cursor.month) }
    :next_page => cursor.plus_months(1)
    :previous_page => cursor.plus_months(-1)
  }
}

pub view Calendar(on.choose: Day, on.close) {
  var today = device.today()

  // Its month is the one on show, and it's the one day that Tab stops at.
  var cursor = @today

  // With autofocus, today would also take the focus at midnight, and as its month was turned to.
  task focus_today { Window.focus("day-{@today.code()}") }

  // One long sleep until midnight would be wrong once the device had slept, or changed its zone.
  task watch_the_date {
    loop {
      await sleep(1s)
      @today = device.today()
    }
  }

  fn press(event: KeyEvent) {
    if event.ctrl or event.alt or event.meta { return }
    @cursor = moved(@cursor, event.key) else return
    event.prevent_default()
    Window.focus("day-{@cursor.code()}")
  }

  <dialog.Dialog class="calendar" aria-label="The calendar of launches" on.close={on.close()}>
    <div class="strip">
      <button
        type="button"
        aria-label="Previous month"
        on.click={@cursor = @cursor.plus_months(-1)}
      >
        <Icon name={icons.chevron_left}/>
      </button>
      <h2 id="month" aria-live="polite">{@cursor.month_name()}</h2>
      <button type="button" aria-label="Next month" on.click={@cursor = @cursor.plus_months(1)}>
        <Icon name={icons.chevron_right}/>
      </button>
    </div>
    <div class="days" role="group" aria-labelledby="month" on.keydown={press(event)}>
      for day in days_of(@cursor.month) key day.date {
        is_home = game.records.is_home(:day(day))
        <button
          type="button"
          id="day-{day.code()}"
          aria-label="{day.name()}{if is_home { ", brought home" } else { "" }}"
          aria-current={if day == @today { "date" }}
          class.on-show={game.assignment == :day(day)}
          tabindex={if day == @cursor { 0 } else { -1 }}
          on.click={on.choose(day)}
        >
          "{day.date}"
          if day == @today { <small>"today"</small> }
          if is_home { <Icon name={icons.star}/> }
        </button>
      }
    </div>
    <div class="strip">
      <p>"{game.records.days_home()} of {day_count} home"</p>
      <button type="button" on.click={on.close()}>"Close"</button>
    </div>
  </dialog.Dialog>
}
