// These tests break each rule in `State.rules` on purpose. The routes never do, so nothing else
// would notice if a rule were weakened or removed.

// Returns the rule that `user_id` breaks by this edit of Ann's circle, if any.
fn broken_rule(user_id: Str, make_edit: fn(edit Circle) fails Refusal) -> Text? {
  var before = State {}, rng = random.new(1)
  members = [Member { id: "ann", name: "Ann", plot: 1 }]
  before.circles.insert("c", Circle {
    name: "Horta",
    invitation: "code",
    members,
    garden: Garden(edit rng),
  })

  var after = copy before, tx = saved_state.fake_tx(user_id, Moment.epoch())
  _ = after.circles.update("c", make_edit)
  saved_state.run_rules(before, after, edit tx)
  tx.broken_rule.map(rule => "{rule.text()}")
}

test "only its members change a circle" {
  expect broken_rule("ann", circle => circle.name = "Quinta") is none
  expect broken_rule("eve", circle => circle.name = "Quinta") == "only its members change a circle"
}

test "a member joins or leaves only by their own request" {
  bo = Member { id: "bo", name: "Bo", plot: 2 }
  expect broken_rule("bo", circle => circle.members.push(bo)) is none
  expect broken_rule("ann", circle => circle.members.push(bo))
    == "a member joins or leaves only by their own request"
}

test "a member tends only their own plot" {
  expect broken_rule("ann", circle => circle.garden.sow(1, 1, 5)) is none
  expect broken_rule("ann", circle => circle.garden.sow(2, 1, 5))
    == "a member tends only their own plot"
  expect broken_rule("ann", circle => circle.garden.choose_flowering(2, [], is_netted: true))
    == "a member tends only their own plot"
}
