// Whose work a flight is. This has a file of its own, so that these two functions are the only ways
// to change it, and app.stet can claim when each is called.

// The supervisor has pressed the brush down in this flight, so a win won't be the player's own.
pub var was_helped = false

pub fn note_help() { @was_helped = true }
pub fn forget_help() { @was_helped = false }
