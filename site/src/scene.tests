import test_tabs { BrowserTab, TestColor, css, wait }
import ./rules/floor { Spot }
import ./rules/mission { Mission }
import ./rules/roster { headcount, profile }
import ./testing/canvas { color_at, point_at }
import ./testing/page { nearest, open_room, score }
import ./testing/playing { fly_along, launch, supervise_along }

// Who sits at each place, going by her pot of pigment, or by her sleeve if a cake is in the way.
fn sitters(tab: BrowserTab, places: [Vector]) -> List<Int?> {
  (pot, sleeve) = (Vector { x: -19.5, y: 17.0 }, Vector { x: 17.0, y: 6.0 })
  places.map(place => owner_at(tab, place + pot) else owner_at(tab, place + sleeve))
}

fn owner_at(tab: BrowserTab, place: Vector) -> Int? {
  color = hex(color_at(tab, "#room", place))
  List.filled_by(headcount, woman => profile(woman).color).find(color)
}

fn hex(color: TestColor) -> Text { "#{color.r.hex(2)}{color.g.hex(2)}{color.b.hex(2)}" }

test "sixty women sit round the page, each with her own pigment" with test_tabs {
  set_time_limit(120s)
  tab = open_room()
  homes = Plan.wide.spots(headcount)[..headcount].map(spot => spot.place())
  expect sitters(tab, homes) == List.filled_by(headcount, woman => some(woman))
}

test "the owners of a flock shove their desks together, and nobody goes missing" with test_tabs {
  set_time_limit(120s)
  tab = open_room()
  var flight = launch(tab)
  fly_along(edit flight, 28, Brush {})
  tab.click("Pause")
  wait(5s)

  spots = Plan.wide.spots(headcount)
  found = sitters(tab, spots.map(spot => spot.place()))
  expect found.filter_map(it => it).sorted() == List.filled_by(headcount, woman => woman)
  desks = flight.sky.flocks[0].members.map(
    woman => spots[found.find(some(Int(woman))) else panic("she's gone")]
  )
  expect desks.size == 22 and desks.all(desk => desks.any(other => other.touches(desk)))
}

fn shows(tab: BrowserTab, place: Vector, color: Str) -> Bool {
  hex(color_at(tab, "#room", place)) == color
}

// Pauses until the desks have stopped sliding, and returns each woman's spot.
fn settled_desks(tab: BrowserTab) -> List<Spot> {
  tab.click("Pause")
  wait(5s)
  spots = Plan.wide.spots(headcount)
  found = sitters(tab, spots.map(spot => spot.place()))
  List.filled_by(headcount, woman => spots[found.find(some(Int(woman))) else panic("she's gone")])
}

fn women_where(is_true_of: fn(Woman) -> Bool) -> List<Woman> {
  List.filled_by(headcount, woman => Woman(woman)).filter(is_true_of)
}

// Who has a gray sharpener in front of her.
fn seen_sharpening(tab: BrowserTab) -> List<Woman> {
  desks = settled_desks(tab)
  women_where(woman => shows(tab, desks[woman].place() + Vector { x: 8.0 }, "#77828a"))
}

fn strayed(flight: Flight) -> List<Woman> {
  women_where(woman => flight.sky.beads[woman] is :sharpening(_))
}

test "a woman is shown sharpening her pencil just while her bead has strayed" with test_tabs {
  set_time_limit(480s)
  tab = open_room()
  var flight = launch(tab)
  fly_along(edit flight, 28, Brush {})
  point_at(tab, Vector {})
  tab.pointer_down()
  while flight.sky.motion_of(0) is some(motion) {
    tip = motion.position - motion.velocity.with_length(40.0)
    point_at(tab, tip)
    fly_along(edit flight, 1, Brush { tip, is_down: true })
    expect flight.outcome() == :in_flight
  }

  tab.pointer_up()
  point_at(tab, Vector {})
  fly_along(edit flight, 4, Brush {})
  expect strayed(flight) == [0, 1, 2, 3, 4, 5, 6, 7]
  expect seen_sharpening(tab) == strayed(flight)

  tab.click("Carry on")
  fly_along(edit flight, 12, Brush {})
  expect strayed(flight).is_empty() and seen_sharpening(tab).is_empty()
  restarted = flight.sky.motion_of(0) else panic("her bead has strayed")
  expect shows(tab, restarted.position + Vector { x: 1.5, y: 1.5 }, profile(0).color)
}

test "a bead is hollow while its ink is wet, and solid once it's dry" with test_tabs {
  set_time_limit(120s)
  tab = open_room()
  var flight = launch(tab)
  for middle in ["#fdf9ee", "#c51f52"] {
    fly_along(edit flight, 8, Brush {})
    motion = flight.sky.motion_of(59) else panic("her bead has strayed")
    expect shows(tab, motion.position, middle)
  }
}

fn has_cake(tab: BrowserTab, desk: Spot) -> Bool {
  shows(tab, desk.place() + Vector { x: 1.0, y: 5.0 }, "#ffc4d4")
}

test "the cake is passed to all who sit beside a flockmate, and to nobody else" with test_tabs {
  set_time_limit(480s)
  tab = open_room()
  var flight = launch(tab)
  fly_along(edit flight, 28, Brush {})
  desks = settled_desks(tab)
  in_company = women_where(woman => {
    flock = flight.sky.flock_of(woman) else return false
    flock.members.any(other => desks[other].is_beside(desks[woman]))
  })

  expect 30 < in_company.size < 60

  // A row shares one cake, so most have to wait their turn.
  var waiting = women_where(woman => not has_cake(tab, desks[woman]))
  expect headcount - waiting.size <= in_company.size / 2
  for _ in 0..40 {
    if not in_company.any(woman => waiting.has(woman)) { break }
    wait(500ms)
    waiting = waiting.filter(woman => not has_cake(tab, desks[woman]))
  }

  expect waiting == women_where(woman => not in_company.has(woman))
}

// It looks at the hem, where two of the gingham's stripes cross.
fn has_red_cloth(tab: BrowserTab, desk: Spot) -> Bool {
  color = color_at(tab, "#room", desk.place() + Vector { x: -28.0, y: 28.5 })
  [color.r - 233, color.g - 138, color.b - 133].all(error => error.abs() <= 2)
}

test "the largest flock has the score and the red cloth, while another has the ring"
    with test_tabs {
  set_time_limit(240s)
  tab = open_room()
  tab.click("Show me")
  var flight = Flight(Mission.earth.orders())
  _ = supervise_along(edit flight, 56)
  desks = settled_desks(tab)
  tab.click("Take the brush")
  expect score(tab) == ["27 need 53", "1:06"]
  (largest, ringed) = (flight.sky.flocks[0], flight.sky.flocks[1])
  point_at(tab, ringed.motion.position)
  expect nearest(tab) == ["June and 21 others", "the flock"]
  point_at(tab, largest.motion.position)
  expect nearest(tab) == ["Ada and 26 others", "joins the flock in about 6 s"]

  // The brush goes to the planet, where it hides no desk.
  point_at(tab, Vector {})
  wait(250ms)
  expect women_where(woman => has_red_cloth(tab, desks[woman])) == largest.members
}

test "the page fits a phone, whichever way it's held" with test_tabs {
  tab = open_room()
  for (width, height) in [(390, 800), (844, 390)] {
    tab.resize(width, height)
    wait(500ms)
    expect not tab.overflows_horizontally(css("html"))
    expect tab.bounding_box(css("#painting")).width > 280.0
    launch_button = tab.bounding_box("Launch")
    expect launch_button.y + launch_button.height <= F64(height)
  }
}

test "pointing at a woman draws a thread to her own bead, until the pointer leaves" with test_tabs {
  tab = open_room()
  flight = launch(tab)
  tab.press("p")
  desk = Plan.wide.spots(headcount)[4].place()
  motion = flight.sky.motion_of(4) else panic("her bead has strayed")
  on_the_way = (desk + Vector { x: -19.5, y: 17.0 }) * 0.7 + motion.position * 0.3
  point_at(tab, desk)
  wait(250ms)
  thread = color_at(tab, "#room", on_the_way)
  expect thread.a > 100 and thread.r > 230 and thread.g < 90
  tab.hover("Handbook")
  wait(250ms)
  expect color_at(tab, "#room", on_the_way).a == 0
}
