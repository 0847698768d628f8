import ./brush { Brush }
import ./orbit { circling }
import ./vector { Vector }

fn news_over(edit sky: Sky, ticks: Int) -> List<News> {
  var news = List<News>()
  for _ in 0..ticks {
    before = copy sky
    sky.advance(Brush {})
    news.append(news_between(before, sky))
  }

  news
}

test "each meeting, slip and stray is reported once" {
  // Only the first two beads are close enough to stick.
  angles = List.filled_by(headcount, woman => if woman == 1 { 0.04 } else { F64(woman) * 0.104 })
  var sky = Sky(100.0, angles.map(angle => circling(angle, 375.0)))
  expect news_over(edit sky, 400) == [:joined(0, 2)]

  before = copy sky
  sky.slip(30, Vector { y: 90_000.0 })
  expect news_between(before, sky) == [:slipped(30)]
  expect news_over(edit sky, 400) == [:strayed(30)]
}
