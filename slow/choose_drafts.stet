// Chooses drafts for site/src/rules/drafts.txt, which takes about a quarter of an hour on four
// cores:
//
//     stet build slow/choose_drafts.stet -o tmp/choose_drafts && tmp/choose_drafts
//
// Players' records and links depend on that file, so don't change it without good reason. The
// trials read the pencil's notes, so any change to those makes this choose other drafts.
import parallel
import /site/src/rules/almanac { drafted, trouble_of }
import /site/src/rules/day { Day, all_days }
import /site/src/rules/mission { Mission }
import /site/src/rules/orders { Orders }
import /site/src/rules/trouble { Trouble }
import /site/src/testing/players { Player }
import /site/src/testing/trials { are_alike, flaw_in, rests }

fn is_good(launch: Orders) -> Bool {
  rests.all(
    rest => not Player.chaser.wins(launch, rest_ticks: rest)
      and Player.beginner.wins(launch, rest_ticks: rest)
  ) and flaw_in(launch) is none
}

// The first good draft of each day that has this trouble, unless it's like an earlier day's.
fn choose_for(trouble: Trouble) -> List<(Day, Int)> {
  var taken = Mission.all.map(mission => mission.orders()), chosen = List<(Day, Int)>()
  for day in all_days.filter(it => trouble_of(it) == trouble) {
    var draft = 0
    loop {
      launch = drafted(day, draft)
      if not taken.any(other => are_alike(launch, other)) and is_good(launch) { break }
      draft += 1
    }

    taken.push(drafted(day, draft))
    chosen.push((day, draft))
  }

  chosen
}

fn main() {
  chosen = parallel.map(Trouble.all, trouble => choose_for(trouble)).flat_map(it => it)
  for month in 1..=12 {
    drafts = chosen.filter(((day, _)) => day.month == month).sorted_by(((day, _)) => day.date)
    Console.print(drafts.map(((_, draft)) => "{draft}").join(" "))
  }
}
