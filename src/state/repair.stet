// The repair that RESCHEDULE=1 makes, after a wrong clock.
part of state

// The circles whose open seasons a wrong clock has left too far away.
pub fn State.stalled_circles(self, now: Moment) -> List<Text> {
  var ids = List<Text>()
  for row in @circles.all() {
    if row.value().repaired_end(now) is not none { ids.push(row.key()) }
  }

  ids
}

pub fn State.repair_season(edit self, tx: Tx, id: Str) {
  var circle = @circles.get(id) else panic("a circle that's stalled is there")
  circle.season_ends_at = circle.repaired_end(tx.now) else return
  @circles.put(id, circle)
}
