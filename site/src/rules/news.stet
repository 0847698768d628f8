// What has just happened in the sky, for the room to react to.
import ./roster { Woman, headcount }
import ./sky { Sky }

pub type News = slipped(Woman) | strayed(Woman) | joined(newcomer: Woman, size: Int)

pub fn news_between(before: Sky, after: Sky) -> List<News> {
  var news = List<News>()
  for woman in 0..headcount {
    if after.wet_ticks[woman] > before.wet_ticks[woman] { news.push(:slipped(woman)) }
    if before.beads[woman] is :flying(_) and after.beads[woman] is :sharpening(_) {
      news.push(:strayed(woman))
    }
  }

  for flock in after.flocks {
    newcomer = flock.members.min_by(woman => company(before, woman)) else continue
    if company(before, newcomer) < flock.members.size {
      news.push(:joined(newcomer, flock.members.size))
    }
  }

  news
}

fn company(sky: Sky, woman: Woman) -> Int { sky.flock_of(woman)?.members.size else 1 }
