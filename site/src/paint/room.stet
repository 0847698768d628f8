// The sixty desks, which slide to wherever the seating puts them.
import browser
import ../rules/floor { Plan, Spot }
import ../rules/orbit { tick_seconds }
import ../rules/roster { Woman, headcount, profile }
import ../rules/seating { Seating }
import ../rules/sky { Sky }
import ../rules/vector { Vector, polar }
import ./cel { Cel }
import ./furniture
import ./label
import ./portrait { Mood }
import ./shapes { Pen, ink, line, placed, ring, xy }

const poses_per_second = 12.0
const shoving_speed = 330.0
const aisle_radius = 475.0
const largest_table_cloth = "#d8312f"

pub type Room {
  seating: Seating,
  parties: List<List<Woman>>,
  cels: List<Cel>,
  pub readonly places: List<Vector>,
}

pub fn Room.new(plan: Plan) -> Room {
  seating = Seating(plan)
  Room {
    places: seating.desks.map(spot => spot.place()),
    seating,
    parties: [],
    cels: List.filled_by(headcount, _ => Cel()),
  }
}

pub fn Room.reseat(edit self, sky: Sky, plan: Plan) {
  if plan != @seating.plan { self = Room(plan) }
  parties = sky.flocks.filter(flock => flock.members.size > 1).map(flock => flock.members)
  if parties == @parties { return }
  @seating.rearrange(parties)
  @parties = parties
}

// Moves each desk as far as it goes in a tick. One that has far to go keeps off the page.
pub fn Room.shove(edit self) {
  for woman in 0..headcount {
    edit place = @places[woman]
    goal = @seating.desks[woman].place()
    pace = shoving_speed + F64(woman % 7) * 35.0
    turn = place.angle_to(goal)
    aim = if turn.abs() > 0.5 {
      polar(place.angle() + 0.3 * turn.sign(), aisle_radius)
    } else {
      goal
    }

    place += ((aim - place) * 0.14).limited_to(pace * tick_seconds)
  }
}

fn Room.has_arrived(self, woman: Woman) -> Bool {
  @places[woman].distance_to(@seating.desks[woman].place()) < 12.0
}

fn Room.cloth_of(self, woman: Woman) -> Text? {
  party = try @parties.find_where(it => it.has(woman))
  if not @has_arrived(woman) { return none }
  if party == 0 { largest_table_cloth } else { profile(@parties[party][0]).color }
}

pub fn Room.draw(edit self, pen: Pen, seconds: F64, moods: [Mood]) {
  for woman in List.filled_by(headcount, it => it).sorted_by(it => @places[it].y) {
    // Each keeps her own time, so that they don't all move as one.
    time = seconds * (0.85 + F64(woman % 6) * 0.06) + F64(woman) * 1.73
    bump = if @has_arrived(woman) { 0.0 } else { 2.5 * (time * 26.0).sin() }
    cloth = @cloth_of(woman)
    pose = (time * poses_per_second).to_int_clamped()
    edit hers = @cels[woman]
    placed(pen, @places[woman] + xy(0.0, bump), 0.0, () => {
      hers.draw(pen, pose, cel_pen => draw_desk(cel_pen, woman, moods[woman], cloth, time))
    })
  }

  for party in @parties {
    draw_cakes(
      pen,
      party.filter(woman => @has_arrived(woman)).map(woman => @seating.desks[woman]),
      seconds,
    )
  }
}

fn draw_desk(pen: Pen, woman: Woman, mood: Mood, cloth: Text?, time: F64) {
  furniture.draw_legs(pen)
  portrait.draw_body(pen, woman, mood, time)
  if cloth is some(color) { furniture.draw_cloth(pen, color) } else { furniture.draw_bare_top(pen) }
  furniture.draw_work(pen, profile(woman).color)
  portrait.draw_arms(pen, woman, mood, time)
}

// Each row of a table has a cake, which is passed to the far end and back.
fn draw_cakes(pen: Pen, spots: [Spot], seconds: F64) {
  for first in spots {
    if spots.has(along(first, -1)) { continue }
    var passes = 0
    while spots.has(along(first, passes + 1)) { passes += 1 }
    if passes == 0 { continue }

    // It rests at a desk for the first half of each beat.
    beats = seconds * 0.7 + F64(first.row) * 1.37
    handover = max(2.0 * beats.floor_mod(1.0) - 1.0, 0.0)
    share = (((beats.floor() + handover) / F64(passes)).floor_mod(2.0) - 1.0).abs()
    place = first.place() + (along(first, passes).place() - first.place()) * share
    placed(
      pen,
      place + xy(8.0, 4.0 - 40.0 * handover * (1.0 - handover)),
      0.0,
      () => furniture.draw_cake(pen),
    )
  }
}

fn along(spot: Spot, columns: Int) -> Spot { Spot { ..spot, column: spot.column + columns } }

// Names the woman at `pointer`, and draws a thread to her bead.
pub fn Room.introduce(self, pen: Pen, sky: Sky, pointer: Vector, text_size: F64) {
  woman = @places.find_where(place => place.distance_to(pointer) < 31.0) else return
  her = profile(woman)
  if sky.motion_of(woman) is some(motion) {
    line(pen, [@places[woman] + xy(-19.5, 17.0), motion.position], her.color, 2.5)
    ring(pen, motion.position, 11.0, ink, 3.0)
  }

  label.draw(pen, "{her.name}, in {her.pigment}", @beside(woman, text_size), text_size, ink)
}

// Where a label about her goes: above her, unless she's at the top of the room.
pub fn Room.beside(self, woman: Woman, text_size: F64) -> Vector {
  place = @places[woman]
  place + xy(0.0, 38.0 + text_size * 0.7) * (if place.y < -400.0 { 1.0 } else { -1.0 })
}
