// What the browser remembers between visits.
import json { Json }
import storage
import ./evening { Day }
import ./night { Night }
import ./play { Play }
import ./toss { Aim }
import ./verdict { Stars }

// The most stars won on each evening, by the day's name.
data Best { stars: Map<Text, Stars> = Map() }
Best is Json

live best = storage.slot("nest-the-basins.best", Best {})

pub fn best_stars(day: Day) -> Stars { @best.value.stars.get(day.name) else 0 }

pub fn record(day: Day, stars: Stars) {
  @best.change(it => it.stars[day.name] = max(stars, it.stars.get(day.name) else 0))
}

// A visit starts at the first evening that hasn't earned a star.
pub fn day_to_resume() -> Day {
  Day.all.first_where(day => best_stars(day) == 0) else Day.sunday
}

// The best score with which each night has been finished.
data Scores { by_night: Map<Night, Size> = Map() }
Scores is Json

live scores = storage.slot("nest-the-basins.scores", Scores {})

pub fn best_score(night: Night) -> Size? { @scores.value.by_night.get(night) }

pub fn record_score(night: Night, score: Size) {
  @scores.change(it => it.by_night[night] = max(score, it.by_night.get(night) else 0))
}

// The night is kept whole, since playing its moves again would hold the page up for seconds.
data Kept { play: Play } where play.game.occasion is :night(_)
Kept is Json

// How often another tab has been heard to save the night.
pub var nights_heard_of = 0

live kept =
  storage.slot<Kept?>("nest-the-basins.night", none, on.outside_change: @nights_heard_of += 1)

// It's none if no night has been played, or the one that was kept can't be read.
pub fn kept_night() -> Play? { @kept.value?.play }

// Returns false, and changes nothing, if the kept night isn't one that may go. That's asked of the
// newest save, which this tab may not have heard of yet.
pub fn replace_night(play: Play, may_go: pure fn(Play) -> Bool) -> Bool {
  @kept.change((edit newest) => {
    if newest?.play is some(had) and not may_go(had) { return false }
    newest = Kept { play }
    true
  })
}

// This is kept apart from the night, since the aim changes at every step of a drag.
data Bookmark { is_at_night: Bool = false, night_aim: Aim? = none }
Bookmark is Json

live bookmark = storage.slot("nest-the-basins.bookmark", Bookmark {})

pub fn is_at_night() -> Bool { @bookmark.value.is_at_night }

pub fn night_aim() -> Aim? {
  if @kept.value is none { none } else { @bookmark.value.night_aim }
}

pub fn set_bookmark(is_at_night: Bool, night_aim: Aim) {
  @bookmark.set(Bookmark { is_at_night, night_aim })
}
