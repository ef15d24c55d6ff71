// These tests break each rule in `State.rules` on purpose. The routes never do, so nothing else
// would notice if a rule were weakened or removed.

const due = Moment.from_ms(1_800_000_000_000)

// Returns the rule that `user_id` breaks by this edit, if any. The State has Ann's circle, "c",
// which is in its second season, and whose packet 5 was harvested in a plot that isn't hers.
fn rule_broken_at(now: Moment, user_id: Str, make_edit: fn(edit State, Tx) fails Refusal) -> Text? {
  var before = State {}, rng = random.new(1), tx = saved_state.fake_tx(user_id, now)
  before.circles.insert("c", Circle {
    name: "Horta",
    invitation: "code",
    members: [Member { id: "ann", name: "Ann", plot: 1 }],
    garden: Garden(edit rng),
    season_ends_at: due - 168h,
  })

  _ = before.circles.update("c", circle => {
    circle.garden.sow(2, 1, 8)
    circle.garden.choose_flowering(2, [1, 2, 3, 4, 5, 6, 7, 8], is_netted: false)
  })

  before.end_season(saved_state.fake_tx("", due - 168h), "c")
  var after = copy before
  make_edit(edit after, tx)
  saved_state.run_rules(before, after, edit tx)
  tx.broken_rule.map(rule => "{rule.text()}")
}

fn broken_rule(user_id: Str, make_edit: fn(edit Circle) fails Refusal) -> Text? {
  rule_broken_at(due, user_id, (state, _) => { _ = state.circles.update("c", make_edit) })
}

test "within a season, only its members change a circle" {
  expect broken_rule("ann", circle => circle.name = "Quinta") is none
  expect broken_rule("eve", circle => circle.name = "Quinta")
    == "within a season, only its members change a circle"
}

test "a member joins or leaves only by their own request" {
  bo = Member { id: "bo", name: "Bo", plot: 2 }
  expect broken_rule("bo", circle => circle.members.push(bo)) is none
  expect broken_rule("ann", circle => circle.members.push(bo))
    == "a member joins or leaves only by their own request"
}

test "a member takes only a free plot" {
  expect broken_rule("ann", circle => circle.members[0].plot = 3) is none
  expect broken_rule("bo", circle => circle.members.push(Member { id: "bo", name: "Bo", plot: 1 }))
    == "a member takes only a free plot"
}

test "a member tends only their own plot and seed" {
  expect broken_rule("ann", circle => circle.garden.sow(1, 1, 5)) is none
  expect broken_rule("ann", circle => circle.garden.sow(1, 5, 5)) is none
  expect broken_rule("ann", circle => circle.garden.hold_back(2, 5, true))
    == "a member tends only their own plot and seed"
  expect broken_rule("ann", circle => circle.garden.sow(2, 1, 5))
    == "a member tends only their own plot and seed"
  expect broken_rule("ann", circle => circle.garden.choose_flowering(2, [], is_netted: true))
    == "a member tends only their own plot and seed"
}

test "a season ends once it's due, with a report" {
  rule = "a season ends once it's due, with a report"
  expect rule_broken_at(due, "", (state, tx) => state.end_season(tx, "c")) is none
  expect rule_broken_at(due - 1ms, "", (state, tx) => state.end_season(tx, "c")) == rule

  var rng = random.new(1)
  expect broken_rule("ann", circle => { _ = circle.garden.close_season(edit rng) }) == rule
}

test "only the repair moves a season's end" {
  rule = "only the repair moves a season's end"
  expect broken_rule("ann", circle => circle.season_ends_at = each(due - 1h, due + 1h)) == rule
  expect broken_rule("ann", circle => circle.season_ends_at = none) == rule
}

test "the repair moves only a far end, leaves half a season, and changes nothing else" {
  early = due - 1000h
  expect rule_broken_at(early, "", (state, tx) => state.repair_season(tx, "c")) is none
  expect rule_broken_at(early, "ann", (state, tx) => state.repair_season(tx, "c"))
    == "only the repair moves a season's end"

  rule = "within a season, only its members change a circle"
  expect rule_broken_at(early, "", (state, tx) => {
    state.repair_season(tx, "c")
    _ = state.circles.update("c", circle => circle.points += 1)
  }) == rule

  // Each is how far away the end was, how far away it's put, and whether that's allowed.
  (was_away, away, is_allowed) = each(
    (1000h, 84h, true),
    (1000h, 84h - 1ms, false),
    (1000h, 253h, false),
    (252h + 1ms, 100h, true),
    (252h, 100h, false),
  )

  broken = rule_broken_at(due - was_away, "", (state, tx) => {
    _ = state.circles.update("c", circle => circle.season_ends_at = tx.now + away)
  })

  expect if is_allowed { broken is none } else { broken == rule }
}

test "a circle keeps its season length" {
  rule = "a circle keeps its season length"
  expect broken_rule("ann", circle => circle.calendar.season_length = 1s) == rule
  expect rule_broken_at(due, "", (state, tx) => {
    state.end_season(tx, "c")
    _ = state.circles.update("c", circle => circle.calendar.season_length = 1s)
  }) == rule
}

test "a new season isn't due yet" {
  expect rule_broken_at(due, "", (state, tx) => {
    state.end_season(tx, "c")
    _ = state.circles.update("c", circle => circle.season_ends_at = due)
  }) == "a new season isn't due yet"
}

test "a report is written only as its season ends" {
  expect rule_broken_at(due, "ann", (state, _) => {
    report = state.reports.get(("c", 1)) else panic("the first season has a report")
    state.reports.insert(each(("c", 2), ("c", 3), ("d", 1)), report)
  }) == "a report is written only as its season ends"
}

test "a report never changes" {
  expect rule_broken_at(due, "ann", (state, _) => state.reports.remove(("c", 1)))
    == "a report never changes"
}
