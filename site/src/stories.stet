// What the chalkboard says about each mission, and each day's launch.
import ./rules/almanac { launch_of, trouble_of }
import ./rules/assignment { Assignment }
import ./rules/day { Day }
import ./rules/mission { Mission }
import ./rules/trouble { Trouble }

pub fn heading(assignment: Assignment) -> Text {
  if assignment is :mission(mission) { "Mission {mission.number()}" } else { "Daily launch" }
}

pub fn story(assignment: Assignment) -> Text {
  match assignment {
    :mission(mission) => mission_story(mission)
    :day(day) => day_story(day)
  }
}

pub fn advice(assignment: Assignment) -> Str {
  match assignment {
    :mission(mission) => mission_advice(mission)
    :day(day) => trouble_advice(trouble_of(day))
  }
}

table mission_story(mission: Mission) -> Str {
  :earth   => "Sixty women are working out where one capsule will be. Each bead is an answer, and you are the checker."
  :moon    => "Everyone wants to be first to the Moon, and most of the room has run ahead of the capsule."
  :mars    => "Half the room read the height as a 2, and half read it as a 3. Neither half is speaking to the other."
  :venus   => "This orbit swoops low and swings wide, with very little paper to spare at either end."
  :jupiter => "The planet is huge, the week has been long, and somebody drops a decimal every few seconds."
  :neptune => "It's a very long way home, and nearly right won't do. Nobody leaves until all sixty agree."
}

table mission_advice(mission: Mission) -> Str {
  :earth   => "Chase a straggler and it climbs, slows and falls behind. Press just in front of it instead, and it drops inside and catches up."
  :moon    => "To hold a leader back, press just behind it. It climbs, slows and waits for the others."
  :mars    => "Head off a high bead, and it dips half a lap later. Time that for when the low flock is passing."
  :venus   => "A touch does the most where the beads are lowest and fastest. Use short dabs."
  :jupiter => "Start several knots on their way at once, and let the lone slips go."
  :neptune => "A slip won't stick until its ink is dry, but you can aim it home in the meantime."
}

const numbers = ["no", "one", "two", "three", "four", "five"]

fn day_story(day: Day) -> Text {
  launch = launch_of(day)
  largest_knot = launch.largest_knot()
  behind = numbers[launch.knots.count(knot => knot.is_behind(largest_knot))]
  ahead = numbers[launch.knots.count(knot => largest_knot.is_behind(knot))]
  match trouble_of(day) {
    :stragglers => "Somebody's clock is slow, and {behind} knots are strung out behind the flock, all on one circle."
    :leaders => "Everyone is in a hurry, and {ahead} knots have run far ahead of the flock, all on one circle."
    :both_ways => "The room is split, with {behind} knots behind the flock and {ahead} ahead, all on one circle."
    :staircase => "An error was copied from desk to desk, and {behind} knots are behind the flock, each higher than the last."
    :high_and_low => "Nobody agrees on the height, with {behind} knots behind and above the flock, and {ahead} ahead and below."
    :strung_ellipse =>
      "This orbit is a long ellipse, and {behind} knots are strung out along it behind the flock."
    :split_ellipse =>
      "This orbit is a long ellipse, with {behind} knots behind the flock and {ahead} ahead."
  }
}

table trouble_advice(trouble: Trouble) -> Str {
  :stragglers     => "Don't chase a straggler. Press just in front of it, and it drops inside and catches up."
  :leaders        => "Press just behind a leader, and it climbs, slows and waits. They have far to come, so start early."
  :both_ways      => "Press just in front of a straggler, and just behind a leader. Start several on their way at once."
  :staircase      => "A higher lap is a slower one. Press just in front of each straggler, and longest for the highest."
  :high_and_low   => "Press just in front of a high straggler to bring it down, and just behind a low leader to lift it."
  :strung_ellipse => "Press just in front of each straggler. A touch does the most where it's lowest and fastest."
  :split_ellipse  => "Press in front of a straggler, and behind a leader. A touch does the most where it's lowest and fastest."
}

// Such as "1:05".
pub fn clock_time(seconds: Int) -> Text { "{seconds / 60}:{(seconds % 60).zero_pad(2)}" }

expect [0, 59, 65, 150].map(clock_time) == ["0:00", "0:59", "1:05", "2:30"]
