// What the browser remembers between visits.
import json { Json }
import storage
import ./evening { Day }
import ./night { Night }
import ./verdict { Stars }

// The most stars won on each evening, by the day's name.
data Best { stars: Map<Text, Stars> = Map() }
Best is Json

live best = storage.slot("nest-the-basins.best", Best {})

pub fn best_stars(day: Day) -> Stars { @best.value.stars.get(day.name) else 0 }

pub fn record(day: Day, stars: Stars) {
  @best.change(it => it.stars[day.name] = max(stars, it.stars.get(day.name) else 0))
}

// A visit starts at the first evening that hasn't earned a star.
pub fn day_to_resume() -> Day {
  Day.all.first_where(day => best_stars(day) == 0) else Day.sunday
}

// The best score with which each night has been finished.
data Scores { by_night: Map<Night, Size> = Map() }
Scores is Json

live scores = storage.slot("nest-the-basins.scores", Scores {})

pub fn best_score(night: Night) -> Size? { @scores.value.by_night.get(night) }

pub fn record_score(night: Night, score: Size) {
  @scores.change(it => it.by_night[night] = max(score, it.by_night.get(night) else 0))
}
