// Flies all 366 launches as the page deals them, and fails unless each is fair and the lesson
// counts. Run it after any change to the rules. It takes about three minutes on four cores:
//
//     stet build slow/every_day.stet -o tmp/every_day && tmp/every_day
import parallel
import /site/src/rules/assignment { Assignment }
import /site/src/rules/day { all_days }
import /site/src/rules/orders { Orders }
import /site/src/testing/players { Player }
import /site/src/testing/trials { flaw_in }

const fewest_beginner_wins = 275
const most_chaser_wins = 146

// These are ticks of rest between strokes. The drafts were chosen by how the players did at the
// whole seconds, so the half seconds are the sterner test.
const whole_second_rests = [120, 180, 240, 300, 360]
const half_second_rests = [150, 210, 270, 330]

fn days_won(player: Player, launches: [Orders], rest_ticks: Int) -> Int {
  parallel.map(launches, launch => player.wins(launch, rest_ticks: rest_ticks)).count(it => it)
}

fn main() -> u8 {
  launches = all_days.map(day => Assignment.day(day).orders())
  flaws = parallel.map(launches, launch => flaw_in(launch))
  for index, flaw in flaws {
    if flaw is some(found) { Console.print("{launches[index].title}: {found.name}") }
  }

  fair = flaws.count(flaw => flaw is none)
  Console.print("{fair} of {launches.size} launches are fair.")
  var has_passed = fair == launches.size
  for rest in whole_second_rests[..] + half_second_rests {
    (beginner, chaser) = (days_won(:beginner, launches, rest), days_won(:chaser, launches, rest))
    Console.print(
      "Resting {F64(rest) / 60.0} s, the beginner wins {beginner} and the chaser {chaser}."
    )
    if beginner < fewest_beginner_wins or chaser > most_chaser_wins { has_passed = false }
  }

  Console.print(if has_passed { "Passed." } else { "FAILED." })
  if has_passed { 0 } else { 1 }
}
