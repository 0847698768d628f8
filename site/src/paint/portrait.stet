// One woman, drawn about the middle of her spot. Her desk's top begins at y = 6.
import browser
import math { pi }
import ../rules/roster { Woman, profile }
import ../rules/vector { Vector, polar }
import ./shapes { Pen, box, disc, fill, ink, line, oval, placed, polygon, ring, stroke, xy }

pub type Mood = working | content | flustered | sharpening | cheering | glum

type Hairdo = bun | bob | curls | beehive | flip

const skins = ["#8d5a3b", "#f3cdb0", "#b9794f", "#6f452e", "#e6b58c", "#a06842", "#f6d8c2"]
const dark_hair = ["#241a1a", "#3b261d", "#241a1a", "#8f8a8c"]
const light_hair = ["#a8481f", "#54331f", "#d9a845", "#241a1a"]

fn skin_of(woman: Woman) -> Str { skins[woman % 7] }

fn hair_of(woman: Woman) -> Str {
  if woman % 7 is 1 | 4 | 6 { light_hair[woman % 4] } else { dark_hair[woman % 4] }
}

// All of her that's behind the desk.
pub fn draw_body(pen: Pen, woman: Woman, mood: Mood, time: F64) {
  rise = rise_of(mood, time)
  oval(pen, 0.0, 7.0 - rise / 2.0, 16.5, 18.0 + rise / 2.0, profile(woman).color)
  polygon(pen, [xy(-7.0, -10.0 - rise), xy(0.0, -1.0 - rise), xy(7.0, -10.0 - rise)], "#fffaf0")

  droop = if mood == :glum { 7.0 } else { 0.0 }
  sway = if mood is :content | :cheering { 0.16 } else { 0.06 }
  placed(pen, xy(0.0, droop - 19.5 - rise), (time * 2.2).sin() * sway, () => {
    draw_hair(pen, Hairdo.all[woman % 5], hair_of(woman))
    oval(pen, 0.0, 1.0, 9.6, 10.4, skin_of(woman))
    oval(pen, F64(woman % 3 - 1) * 3.0, -7.5, 9.0, 4.4, hair_of(woman))
    draw_face(pen, mood, woman % 11 % 3 == 0)
  })
}

fn rise_of(mood: Mood, time: F64) -> F64 {
  if mood == :cheering { 3.0 + 8.0 * (time * 6.0).sin().abs() } else { 0.0 }
}

fn draw_hair(pen: Pen, hairdo: Hairdo, color: Str) {
  match hairdo {
    :bun => oval(pen, 0.0, -14.0, 5.5, 5.0, color)
    :bob => oval(pen, 0.0, 2.0, 13.5, 10.0, color)
    :curls => {
      for curl in 0..6 {
        disc(pen, polar(pi * (0.88 + F64(curl) * 0.25), 10.5), 5.2, color)
      }
    }
    :beehive => oval(pen, 0.0, -9.0, 9.5, 11.0, color)
    :flip => oval(pen, 0.0, 7.0, 16.0, 4.2, color)
  }

  oval(pen, 0.0, -1.0, 12.0, 11.8, color)
}

fn draw_face(pen: Pen, mood: Mood, has_glasses: Bool) {
  gaze = if mood is :working | :sharpening | :glum { 2.2 } else { 0.8 }
  for side in [-4.1, 4.1] {
    if has_glasses {
      disc(pen, xy(side, 1.4), 3.5, "#ffffffb0")
      stroke(pen, ink, 0.9)
    }

    disc(pen, xy(side, gaze), 1.25, "#1d1212")
  }

  pen.begin_path()
  match mood {
    :working | :sharpening => pen.ellipse(0, 7, 2.2, 0.9, 0, 0, 2.0 * pi)
    :flustered => pen.arc(0, 7, 2.3, 0, 2.0 * pi)
    :content => pen.arc(0, 5.6, 3.2, 0, pi)
    :cheering => pen.arc(0, 5, 4.4, 0, pi)
    :glum => pen.arc(0, 8.6, 2.6, pi, 0)
  }

  fill(pen, if mood == :content { "#fff6ee" } else { "#8e1f2b" })
  if mood == :content { stroke(pen, "#a52534", 0.9) }
}

// Her arms and her pencil, which are in front of the desk.
pub fn draw_arms(pen: Pen, woman: Woman, mood: Mood, time: F64) {
  (left, right) = hands(mood, time)
  for (side, hand) in [(-1.0, left), (1.0, right)] {
    shoulder = xy(side * 11.0, -3.0 - rise_of(mood, time))
    elbow = if mood == :cheering {
      xy(side * 20.0, shoulder.y - 10.0)
    } else {
      xy(side * 18.0, 8.0)
    }

    line(pen, [shoulder, elbow, hand], profile(woman).color, 6.2)
    disc(pen, hand, 3.2, skin_of(woman))
  }

  if mood is :working | :content {
    line(pen, [left + xy(3.0, 4.0), left + xy(-5.0, -9.0)], "#f0b323", 2.0)
  }

  if mood == :sharpening { draw_sharpener(pen, time) }
}

fn hands(mood: Mood, time: F64) -> (Vector, Vector) {
  writing = xy(-6.0 + 3.0 * (time * 1.7).sin(), 12.0) + polar(time * 13.0, 1.1)
  wave = xy(4.0 * (time * 9.0).sin(), -27.0 - rise_of(mood, time))
  match mood {
    :working => (writing, xy(17.0, 10.0 + 2.0 * (time * 9.0).sin()))
    :content => (writing, xy(9.0, 12.0 - 22.0 * max((time * 1.3).sin(), 0.0).powi(6)))
    :flustered => (xy(-10.0, -14.0), xy(10.0, -14.0))
    :sharpening => (xy(-12.0, 2.0), xy(17.0, 1.0) + polar(time * 14.0, 4.5))
    :cheering => (wave + xy(-23.0, 0.0), wave + xy(23.0, 0.0))
    :glum => (xy(-8.0, -4.0), xy(8.0, -4.0))
  }
}

fn draw_sharpener(pen: Pen, time: F64) {
  line(pen, [xy(-26.0, 1.0), xy(-22.0, 1.0)], "#ee8f9b", 4.0)
  line(pen, [xy(-21.0, 1.0), xy(3.0, 1.0)], "#f7bd24", 4.0)
  box(pen, 1.0, -4.0, 11.0, 12.0, "#77828a")
  for shaving in 0..3 {
    fall = (time * 1.6 + F64(shaving) / 3.0).floor_mod(1.0)
    ring(pen, xy(6.0 + F64(shaving - 1) * 9.0 * fall, 8.0 + 26.0 * fall), 2.0, "#f6deb0", 1.6)
  }
}
