// The missions, and where their answers begin. Each one starts the same way every time.
import ./knot { Knot }
import ./orders { Orders, Planet }

pub table Mission | title: Str               | goal: Int | seconds: Int | slip_seconds: Int | planet: Planet {
  earth           | "The Stragglers"         | 53        | 80           | 14                | :earth
  moon            | "Jumping the Gun"        | 50        | 80           | 12                | :moon
  mars            | "Two Schools of Thought" | 50        | 120          | 12                | :mars
  venus           | "The Long Ellipse"       | 52        | 100          | 12                | :venus
  jupiter         | "Friday Afternoon"       | 50        | 110          | 7                 | :jupiter
  neptune         | "All the Answers"        | 60        | 150          | 30                | :neptune
}

pub fn Mission.number(self) -> Int { Int(self) + 1 }
pub fn Mission.next(self) -> Mission? { Mission.all.get(Int(self) + 1) }

pub fn Mission.orders(self) -> Orders {
  Orders {
    assignment: :mission(self),
    title: @title,
    planet: @planet,
    goal: @goal,
    seconds: @seconds,
    slip_seconds: @slip_seconds,
    knots: @knots(),
    stream: Int(self),
  }
}

fn knot(count: Int, lead: F64, low: F64 = 265.0, high: F64 = 265.0) -> Knot {
  Knot { count, lead, low, high }
}

fn Mission.knots(self) -> List<Knot> {
  match self {
    // A chased knot may fall a whole lap behind and meet the rest by luck, but seldom do all four.
    // So the goal needs every one of them, and can spare all five beads that slip.
    :earth => [knot(8, 0.41), knot(8, 0.5), knot(10, 0.59), knot(9, 0.68), knot(25, 0.8)]
    :moon => [
      knot(22, 0.2, low: 272.0, high: 272.0),
      knot(11, 0.33),
      knot(10, 0.42),
      knot(9, 0.51),
      knot(8, 0.6),
    ]
    :mars => [
      knot(18, 0.1, low: 205.0, high: 205.0),
      knot(12, 0.4, low: 205.0, high: 205.0),
      knot(10, 0.55, low: 335.0, high: 335.0),
      knot(10, 0.72, low: 335.0, high: 335.0),
      knot(10, 0.9, low: 335.0, high: 335.0),
    ]
    :venus => [(16, 0.12), (9, 0.32), (9, 0.52), (9, 0.7), (9, 0.85), (8, 0.98)].map(
      ((count, lead)) => knot(count, lead, low: 190.0, high: 335.0)
    )
    :jupiter => [(14, 0.1), (8, 0.26), (8, 0.4), (8, 0.54), (8, 0.68), (7, 0.81), (7, 0.94)].map(
      ((count, lead)) => knot(count, lead, low: 280.0, high: 280.0)
    )
    :neptune => [
      knot(12, 0.08),
      knot(8, 0.25, low: 195.0, high: 195.0),
      knot(8, 0.38, low: 345.0, high: 345.0),
      knot(8, 0.52),
      knot(8, 0.66, low: 345.0, high: 345.0),
      knot(8, 0.8, low: 345.0, high: 345.0),
      knot(8, 0.9, low: 195.0, high: 195.0),
    ]
  }
}
