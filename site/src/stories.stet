// What the chalkboard says about each mission.
import ./rules/mission { Mission }

pub table story(mission: Mission) -> Str {
  :earth   => "Sixty women are working out where one capsule will be. Each bead is an answer, and you are the checker."
  :moon    => "Everyone wants to be first to the Moon, and most of the room has run ahead of the capsule."
  :mars    => "Half the room read the height as a 2, and half read it as a 3. Neither half is speaking to the other."
  :venus   => "This orbit swoops low and swings wide, with very little paper to spare at either end."
  :jupiter => "The planet is huge, the week has been long, and somebody drops a decimal every few seconds."
  :neptune => "It's a very long way home, and nearly right won't do. Nobody leaves until all sixty agree."
}

pub table advice(mission: Mission) -> Str {
  :earth   => "Chase a straggler and it climbs, slows and falls behind. Press just in front of it instead, and it drops inside and catches up."
  :moon    => "To hold a leader back, press just behind it. It climbs, slows and waits for the others."
  :mars    => "Head off a high bead, and it dips half a lap later. Time that for when the low flock is passing."
  :venus   => "A touch does the most where the beads are lowest and fastest. Use short dabs."
  :jupiter => "Start several knots on their way at once, and let the lone slips go."
  :neptune => "A slip won't stick until its ink is dry, but you can aim it home in the meantime."
}

// Such as "1:05".
pub fn clock_time(seconds: Int) -> Text { "{seconds / 60}:{(seconds % 60).zero_pad(2)}" }

expect [0, 59, 65, 150].map(clock_time) == ["0:00", "0:59", "1:05", "2:30"]
