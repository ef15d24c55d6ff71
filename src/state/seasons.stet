// Ending a season once it's due, and the reports of past ones.
part of state

pub fn State.season_ends(self) -> store.Times<Text> { @circles.times(it => it.season_ends) }

pub fn State.has_season_due_before(self, time: Moment) -> Bool {
  @circles.all_by(it => it.season_ends.index).before(time).limit(1).count() > 0
}

pub fn State.end_season(edit self, tx: Tx, id: Str) {
  var circle = @circles.get(id) else panic("a circle that's due is there"), rng = new_rng()
  due = circle.season_ends_at else panic("a circle that's due has a time")
  season = circle.garden.season
  outcome = circle.garden.close_season(edit rng)
  scores = score.score_garden(circle.garden)
  circle.points += score.total(scores)
  circle.season_ends_at = if circle.garden.is_barren() {
    none
  } else {
    circle.calendar.next_end(due, tx.now)
  }

  @reports.insert((id, season), Report { ended_at: tx.now, outcome, scores })
  @circles.put(id, circle)
}

// One page of a circle's past seasons, with their numbers, from the latest.
pub fn State.reports_of(
  self,
  caller: SignedIn<Text>,
  id: Str,
  cursor: Str,
  limit: Int,
) -> store.Page<(Int, Report)> {
  _ = @admit(caller.id, id)
  @reports.all().under(id).reversed().page(cursor, limit, ((_, season), report) => (season, report))
}
