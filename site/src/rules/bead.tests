const planet_radius = 100.0

fn after(start: Bead, owner: Woman, ticks: Int) -> Bead {
  var bead = start
  for _ in 0..ticks { bead = bead.advanced(owner, Vector {}, planet_radius) }
  bead
}

fn heading_out(x: F64, speed: F64) -> Bead {
  :flying(Motion { position: Vector { x }, velocity: Vector { x: speed } })
}

test "a bead that leaves the page is back at its owner's mark three seconds later" {
  leaving = heading_out(419.5, 100.0)
  expect after(leaving, 15, 1) is :sharpening(_)
  expect after(leaving, 15, 180) is :sharpening(_)
  back = after(leaving, 15, 181).motion() else panic("she's still sharpening")
  expect back.position.distance_to(Vector { y: 275.0 }) < 0.001
}

test "a bead that falls into the planet is started again too" {
  expect after(heading_out(100.5, -100.0), 0, 1) is :sharpening(_)
}

test "a fresh start stays on the page" (owner: Woman) {
  var bead = Bead.flying(fresh_start(owner))
  for _ in 0..1000 {
    bead = after(bead, owner, 1)
    expect bead is :flying(_)
  }
}
