// When seasons end.

// A circle's pace, which is a week unless it was founded in a trial.
pub data Calendar { season_length: Duration = 168h } where 1s <= season_length <= 168h

// Returns the end of the season that follows the one that was `due` to end. That's a whole number
// of seasons later. Those that a server slept through aren't played, since nobody could have sown
// in them, and the next gets at least half of its length.
pub fn Calendar.next_end(self, due: Moment, now: Moment) -> Moment {
  lateness = now - due + @season_length / 2
  due + @season_length * max(lateness.ms().ceil_div(@season_length.ms()), 1)
}

// Returns a nearer end for a season that's `due` more than one and a half seasons from now, as only
// a wrong clock can leave it. That's the first usual time that's at least half a season away.
pub fn Calendar.repaired_end(self, due: Moment, now: Moment) -> Moment? {
  if due - now <= @season_length * 3 / 2 { return none }
  spare_seasons = (due - now - @season_length / 2) / @season_length
  due - @season_length * spare_seasons
}
