// The rules that every change follows.
part of state

pub State is saved_state.Stored {
  keeps_members = true

  // This runs after every change. If a rule is broken, nothing is saved, and the log names it.
  //
  // `guard_rule` only does that check. `keeps_rule` does it too, and returns a `kept_` value for
  // the next line, which never runs, but has it proved that no route or job can break the rule.
  // Those lines have to stay in this function, since the prover doesn't follow them into a helper.
  fn rules(before: State, after: State, edit tx: Tx) {
    State { circles: _, reports: _ } = after  // A new table won't compile until it's listed here.

    kept_by_member = tx.keeps_rule(
      "within a season, only its members change a circle",
      is_made_by_member(before, after, tx),
    )
    proved require kept_by_member

    kept_others = tx.keeps_rule(
      "a member joins or leaves only by their own request",
      keeps_other_members(before, after, tx),
    )
    proved require kept_others

    kept_free_plot =
      tx.keeps_rule("a member takes only a free plot", takes_only_free_plot(before, after, tx))
    proved require kept_free_plot

    kept_own_plot = tx.keeps_rule(
      "a member tends only their own plot and seed",
      tends_only_own_plot(before, after, tx),
    )
    proved require kept_own_plot

    tx.guard_rule(
      "a season ends once it's due, with a report",
      ends_seasons_once_due(before, after, tx),
    )

    kept_ends =
      tx.keeps_rule("only the repair moves a season's end", keeps_season_ends(before, after, tx))
    proved require kept_ends

    kept_lengths =
      tx.keeps_rule("a circle keeps its season length", keeps_season_lengths(before, after))
    proved require kept_lengths

    tx.guard_rule("a new season isn't due yet", gives_new_seasons_time(before, after, tx))

    kept_earned =
      tx.keeps_rule("a report is written only as its season ends", earns_its_reports(before, after))
    proved require kept_earned

    kept_reports = tx.keeps_rule("a report never changes", keeps_reports(before, after))
    proved require kept_reports

    // This one is only proved, since looking for every seed's parents would be slow. It leaves out
    // the tests that break a rule on purpose.
    if not tx.skips_proof {
      proved require every id: Text { is_fairly_played(before, after, id) }
    }
  }
}

// Each of these says whether the change from `before` to `after` keeps one of the rules above.
// They're `inline` so that the proofs can follow them through a loop that edits several circles.

inline fn is_made_by_member(before: State, after: State, tx: Tx) -> Bool {
  after.circles.all_changes(before.circles, (_, was, now) => {
    was?.plot_of(tx.user_id) is not none
      or now?.plot_of(tx.user_id) is not none
      or is_new_season(was, now)
      or is_repair(was, now, tx)
  })
}

inline fn keeps_other_members(before: State, after: State, tx: Tx) -> Bool {
  after.circles.all_changes(before.circles, (_, was, now) => {
    other_members(was, tx.user_id) == other_members(now, tx.user_id)
  })
}

// Otherwise a member could make a neighbor's plot their own, and then tend it.
inline fn takes_only_free_plot(before: State, after: State, tx: Tx) -> Bool {
  after.circles.all_changes(before.circles, (_, was, now) => {
    taken = now?.plot_of(tx.user_id)
    taken == was?.plot_of(tx.user_id)
      or other_members(now, tx.user_id).all(member => taken != member.plot)
  })
}

inline fn tends_only_own_plot(before: State, after: State, tx: Tx) -> Bool {
  after.circles.all_changes(before.circles, (_, was, now) => match (was, now) {
    (some(earlier), some(later)) =>
      is_new_season(was, now) or spares_neighbors(earlier, later, tx.user_id)
    else => true
  })
}

inline fn ends_seasons_once_due(before: State, after: State, tx: Tx) -> Bool {
  after.circles.all_changes(before.circles, (id, was, now) => match (was, now) {
    (some(earlier), some(later)) if is_new_season(was, now) => {
      earlier.season_ends_at is some(due)
        and due <= tx.now
        and later.garden.season == earlier.garden.season + 1
        and after.reports.has((id, earlier.garden.season))
    }
    else => true
  })
}

// Otherwise a move could bring the end forward, and `ends_seasons_once_due` would allow that.
inline fn keeps_season_ends(before: State, after: State, tx: Tx) -> Bool {
  after.circles.all_changes(before.circles, (_, was, now) => match (was, now) {
    (some(earlier), some(later)) => is_new_season(was, now)
      or later.season_ends_at == earlier.season_ends_at
      or is_repair(was, now, tx)
    else => true
  })
}

inline fn keeps_season_lengths(before: State, after: State) -> Bool {
  after.circles.all_changes(before.circles, (_, was, now) => match (was, now) {
    (some(earlier), some(later)) => later.calendar == earlier.calendar
    else => true
  })
}

inline fn gives_new_seasons_time(before: State, after: State, tx: Tx) -> Bool {
  after.circles.all_changes(before.circles, (_, was, now) => match now?.season_ends_at {
    some(due) if was is none or is_new_season(was, now) => tx.now < due
    else => true
  })
}

// A report declares losses, so there mustn't be one that no season's end accounts for.
inline fn earns_its_reports(before: State, after: State) -> Bool {
  after.reports.all_changes(before.reports, ((id, season), was, _) => {
    was is not none
      or (before.circles.get(id)?.garden.season == season
        and is_new_season(before.circles.get(id), after.circles.get(id)))
  })
}

inline fn keeps_reports(before: State, after: State) -> Bool {
  after.reports.all_changes(before.reports, ((id, _), was, _) => {
    was is none or not after.circles.has(id)
  })
}

spec fn is_fairly_played(before: State, after: State, id: Text) -> Bool {
  match (before.circles.row(id), after.circles.row(id)) {
    (none, some(now)) => fair_play.is_founded(now.garden)
    (some(was), some(now)) => identical(was.garden, now.garden)
      or fair_play.is_move(was.garden, now.garden)
      or (after.reports.row((id, was.garden.season)) is some(report)
        and fair_play.is_end_of_season(was.garden, now.garden, report.outcome))
    (_, none) => true
  }
}

fn is_new_season(was: Circle?, now: Circle?) -> Bool {
  was is some(earlier) and now is some(later) and earlier.garden.season != later.garden.season
}

// A repair is made for no member, and changes nothing but the end of a season that was over one and
// a half seasons away. It brings that within the same distance, and leaves half a season to play.
fn is_repair(was: Circle?, now: Circle?, tx: Tx) -> Bool {
  (some(earlier), some(later)) = (was, now) else return false
  (some(far), some(near)) = (earlier.season_ends_at, later.season_ends_at) else return false
  length = earlier.calendar.season_length
  tx.user_id == ""
    and length / 2 <= near - tx.now <= length * 3 / 2 < far - tx.now
    and later == Circle { ..earlier, season_ends_at: near }
}

fn other_members(circle: Circle?, user_id: Str) -> List<Member> {
  present = circle else return []
  present.members.filter(member => member.id != user_id)
}

fn spares_neighbors(was: Circle, now: Circle, user_id: Str) -> Bool {
  own = was.plot_of(user_id)
  was.garden.plants.filter(plant => own != plant.plot)
      == now.garden.plants.filter(plant => own != plant.plot)
    and was.garden.nets.filter(plot => own != plot) == now.garden.nets.filter(plot => own != plot)
    and was.garden.packets.filter(packet => packet.is_held_back and packet.keeper != own)
      == now.garden.packets.filter(packet => packet.is_held_back and packet.keeper != own)
}

// This takes a move's claim about its plot to the store's rule about its member.
proof fn confined_move_spares_neighbors(was: Circle, now: Circle, user_id: Str, own: PlotNumber) {
  claim if was.plot_of(user_id) == own and fair_play.is_confined_to(own, was.garden, now.garden) {
    spares_neighbors(was, now, user_id)
  }
}
