import test_tabs { BrowserTab, TestColor, css, wait }
import ./player { color_at, fly_along, launch, open_room, point_at }
import ./rules/roster { headcount, profile }

// Who sits at each place, going by her pot of pigment, or by her sleeve if a cake is in the way.
fn sitters(tab: BrowserTab, places: [Vector]) -> List<Int?> {
  (pot, sleeve) = (Vector { x: -19.5, y: 17.0 }, Vector { x: 17.0, y: 6.0 })
  places.map(place => owner_at(tab, place + pot) else owner_at(tab, place + sleeve))
}

fn owner_at(tab: BrowserTab, place: Vector) -> Int? {
  color = hex(color_at(tab, "#room", place))
  List.filled_by(headcount, woman => profile(woman).color).find(color)
}

fn hex(color: TestColor) -> Text { "#{color.r.hex(2)}{color.g.hex(2)}{color.b.hex(2)}" }

test "sixty women sit round the page, each with her own pigment" with test_tabs {
  set_time_limit(120s)
  tab = open_room()
  homes = Plan.wide.spots(headcount)[..headcount].map(spot => spot.place())
  expect sitters(tab, homes) == List.filled_by(headcount, woman => some(woman))
}

test "the owners of a flock shove their desks together, and nobody goes missing" with test_tabs {
  set_time_limit(120s)
  tab = open_room()
  var flight = launch(tab)
  fly_along(edit flight, 28, Brush {})
  tab.click("Pause")
  wait(5s)

  spots = Plan.wide.spots(headcount)
  found = sitters(tab, spots.map(spot => spot.place()))
  expect found.filter_map(it => it).sorted() == List.filled_by(headcount, woman => woman)
  desks = flight.sky.flocks[0].members.map(
    woman => spots[found.find(some(Int(woman))) else panic("she's gone")]
  )
  expect desks.size == 25 and desks.all(desk => desks.any(other => other.touches(desk)))
}

test "the page fits a phone, whichever way it's held" with test_tabs {
  tab = open_room()
  for (width, height) in [(390, 800), (844, 390)] {
    tab.resize(width, height)
    wait(500ms)
    expect not tab.overflows_horizontally(css("html"))
    expect tab.bounding_box(css("#painting")).width > 280.0
    launch_button = tab.bounding_box("Launch")
    expect launch_button.y + launch_button.height <= F64(height)
  }
}

test "pointing at a woman draws a thread to her own bead, until the pointer leaves" with test_tabs {
  tab = open_room()
  flight = launch(tab)
  tab.press("p")
  desk = Plan.wide.spots(headcount)[4].place()
  motion = flight.sky.motion_of(4) else panic("her bead has strayed")
  on_the_way = (desk + Vector { x: -19.5, y: 17.0 }) * 0.7 + motion.position * 0.3
  point_at(tab, desk)
  wait(250ms)
  thread = color_at(tab, "#room", on_the_way)
  expect thread.a > 100 and thread.r > 230 and thread.g < 90
  tab.hover("Handbook")
  wait(250ms)
  expect color_at(tab, "#room", on_the_way).a == 0
}
