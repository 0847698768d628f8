// The test helper that needs a Flight's private rights. The rest are in ../testing.

// A flight that has reached `tick` with this sky.
pub fn staged_flight(orders: Orders, tick: Size, sky: Sky) -> Flight {
  Flight { orders, sky, tick, rng: random.new(0) }
}
