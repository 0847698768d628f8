// All the ways that a flight can end.
import ./flight { Outcome }

// Who has the brush.
pub type Pilot = player | supervisor

pub type Ending =
  | own_win     // It's all the player's work. Only this earns a record or a winning painting.
  | helped_win  // The player finished what the supervisor helped with.
  | supervisors_win
  | players_loss
  | supervisors_loss

// `was_helped` is whether the supervisor ever pressed the brush down, and `pilot` has it at the
// end.
pub table ending_of(outcome: Outcome, was_helped: Bool, pilot: Pilot) -> Ending? {
  :in_flight | _     | _           => none
  :home      | false | _           => :own_win
  :home      | true  | :player     => :helped_win
  :home      | true  | :supervisor => :supervisors_win
  :too_late  | _     | :player     => :players_loss
  :too_late  | _     | :supervisor => :supervisors_loss
}
