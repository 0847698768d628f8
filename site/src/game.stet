// The mission that's on the page.
import ./rules/brush { Brush }
import ./rules/flight { Flight }

pub var flight = Flight(:earth)

pub fn tick() { @flight.advance(Brush {}) }
