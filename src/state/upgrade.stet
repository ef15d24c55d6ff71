// This serves only circles that were saved before the shelf had counts.
part of state

// Such a circle gets its counts whenever it's shown or tended, until a move saves them or its open
// season ends. src/upgrade.stet works them out.
fn State.upgrade_old_shelf(self, id: Str, edit garden: Garden) {
  if garden.keeps_counts { return }

  // No packet on the shelf is older than these.
  latest = @reports.all().under(id).reversed().limit(seeds.longest_life)
  var reports = Map<Int, Report>()
  for row in latest { reports[row.key().1] = row.value() }
  garden.recover_counts(reports)
}
