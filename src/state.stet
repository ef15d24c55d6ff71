// The stored data, who may reach it, and the rules that every change follows.
import error
import random { Rng }
import sha256
import uuid
import server/http { SignedIn }
import server/members
import server/saved_state { Tx }
import server/store
import ./calendar { Calendar }
import ./circle { Circle, Member, NewCircleName, Report }
import ./garden { Garden, Refusal }
import ./plants { PlotNumber }
import ./fair_play
import ./refusals
import ./score
import ./seeds

const max_circles_per_member = 10

data CircleIndexes { member: store.Index<Text>, season_ends: store.Due }

CircleIndexes is store.Indexes<Text, Circle> {
  fn add_keys(edit self, _id: Text, circle: Circle) {
    for member in circle.members { @member.add(member.id) }
    @season_ends.add(circle.season_ends_at)
  }
}

// The tables are private, so a route can only reach a circle through the methods below.
pub type State {
  circles: store.Table<Text, Circle, store.InMemory, CircleIndexes> = store.Table(),
  reports: store.Table<(Text, Int), Report> = store.Table(),  // by circle and season
}

pub State is store.Tables

pub const database = saved_state.Database<State>.new()

// A circle as one of its members has it, with that member's plot.
pub data Seat { circle: Circle, plot: PlotNumber }

// Someone else's circle gets 404, as if it didn't exist.
fn State.seat_of(self, member_id: Str, id: Str) -> Seat {
  claim if succeeds {
    any member in result.circle.members { member.id == member_id and member.plot == result.plot }
  }

  circle = error.found(@circles.get(id))
  plot = error.found(circle.plot_of(member_id))
  Seat { circle, plot }
}

// A circle that was saved before the shelf had counts gets them here, and its next move saves them.
fn State.seat_with_counts(self, member_id: Str, id: Str) -> Seat {
  var seat = @seat_of(member_id, id)
  if not seat.circle.garden.keeps_counts {
    latest = @reports.all().under(id).reversed().limit(seeds.longest_life).values()
    seat.circle.garden.recover_counts(latest)
  }

  seat
}

pub fn State.seat(self, caller: SignedIn<Text>, id: Str) -> Seat {
  @seat_with_counts(caller.id, id)
}

// The caller's circles, each with its id.
pub fn State.circles_of(self, caller: SignedIn<Text>) -> List<(Text, Circle)> {
  @circles.all_with_key(it => it.member, caller.id).to_list()
}

// One page of a circle's past seasons, with their numbers, from the latest.
pub fn State.reports_of(
  self,
  caller: SignedIn<Text>,
  id: Str,
  cursor: Str,
  limit: Int,
) -> store.Page<(Int, Report)> {
  _ = @seat(caller, id)
  @reports.all().under(id).reversed().page(cursor, limit, ((_, season), report) => (season, report))
}

fn new_rng() -> Rng { random.new(Random.below(Int.max_value())) }

fn new_invitation() -> Text { "{uuid.v4(Random.bytes(16))}" }

fn State.check_quota(self, member_id: Str) {
  if @circles.count_by(it => it.member, member_id) >= max_circles_per_member {
    fail error.conflict(
      "You can be in {max_circles_per_member} circles at most.",
      code: "too_many_circles",
    )
  }
}

fn name_of_caller(tx: Tx) -> Text { error.found(tx.members.get(tx.user_id)).name }

// Returns the new circle and its id. The caller gets the first plot.
pub fn State.found_circle(
  edit self,
  edit tx: Tx,
  name: NewCircleName,
  calendar: Calendar,
) -> (Text, Circle) {
  @check_quota(tx.user_id)
  founder = Member { id: tx.user_id, name: name_of_caller(tx), plot: 1 }
  id = tx.new_id()
  var rng = new_rng()
  circle = Circle {
    name,
    invitation: new_invitation(),
    members: [founder],
    garden: Garden(edit rng),
    season_ends_at: tx.now + calendar.season_length,
    calendar,
  }

  @circles.insert(id, circle)
  (id, circle)
}

pub fn State.join_circle(edit self, tx: Tx, id: Str, invitation: Str) -> Circle {
  claim if succeeds {
    (old self).circles.row(id) is some(joined) and joined.invitation == invitation
  }

  var circle = error.found(@circles.get(id))
  if not sha256.constant_time_eq(circle.invitation, invitation) { fail error.not_found() }
  if circle.plot_of(tx.user_id) is not none {
    fail error.conflict("You're in this circle already.", code: "already_member")
  }

  @check_quota(tx.user_id)
  plot = circle.first_free_plot() else fail error.conflict("Every plot is taken.", code: "full")
  circle.members.push(Member { id: tx.user_id, name: name_of_caller(tx), plot })
  @circles.put(id, circle)
  circle
}

pub fn State.leave_circle(edit self, tx: Tx, id: Str) {
  seat = @seat_of(tx.user_id, id)
  var circle = seat.circle
  circle.garden.give_up(seat.plot)
  circle.members.retain(member => member.id != tx.user_id)
  circle.invitation = new_invitation()  // The one who left knows the old one.
  if circle.members.is_empty() {
    @circles.remove(id)
    _ = @reports.remove_range(:under(id))
  } else {
    @circles.put(id, circle)
  }
}

// Makes a move for the caller's own plot, and returns the circle as it is afterward.
pub fn State.tend(
  edit self,
  tx: Tx,
  id: Str,
  move: fn(edit Garden, PlotNumber) fails Refusal,
) -> Seat {
  var seat = @seat_with_counts(tx.user_id, id)
  spec was = seat.circle
  move(edit seat.circle.garden, seat.plot) catch refusal { fail refusals.to_error(refusal) }
  proof confined_move_spares_neighbors(was, seat.circle, tx.user_id, seat.plot)
  @circles.put(id, seat.circle)
  seat
}

pub fn State.season_ends(self) -> store.Times<Text> { @circles.times(it => it.season_ends) }

pub fn State.has_season_due_before(self, time: Moment) -> Bool {
  @circles.all_by(it => it.season_ends.index).before(time).limit(1).count() > 0
}

// The circles whose open seasons a wrong clock has left too far away.
pub fn State.stalled_circles(self, now: Moment) -> List<Text> {
  var ids = List<Text>()
  for row in @circles.all() {
    if row.value().repaired_end(now) is not none { ids.push(row.key()) }
  }

  ids
}

pub fn State.repair_season(edit self, tx: Tx, id: Str) {
  var circle = @circles.get(id) else panic("a circle that's stalled is there")
  circle.season_ends_at = circle.repaired_end(tx.now) else return
  @circles.put(id, circle)
}

pub fn State.end_season(edit self, tx: Tx, id: Str) {
  var circle = @circles.get(id) else panic("a circle that's due is there"), rng = new_rng()
  due = circle.season_ends_at else panic("a circle that's due has a time")
  season = circle.garden.season
  outcome = circle.garden.close_season(edit rng)
  scores = score.score_garden(circle.garden)
  circle.points += score.total(scores)
  circle.season_ends_at = if circle.garden.is_barren() {
    none
  } else {
    circle.calendar.next_end(due, tx.now)
  }

  @reports.insert((id, season), Report { ended_at: tx.now, outcome, scores })
  @circles.put(id, circle)
}

// The caller leaves their circles in the same change, so no invitation outlasts their account.
pub fn State.delete_account(edit self, edit tx: Tx) {
  member_id = tx.user_id
  tx.allow_when_full()
  @remove_member(edit tx, member_id)
  members.remove_account(edit tx, member_id, members.as_self(), database)
}

// Takes the member that the change is made for out of all their circles.
pub fn State.remove_member(edit self, edit tx: Tx, _member_id: Str) {
  State { circles: _, reports: _ } = self  // A new table won't compile until it's listed here.
  ids = @circles.all_with_key(it => it.member, tx.user_id).keys()
  for done, id in ids {
    invariant every other: Text { is_fairly_played(old self, self, other) }
    invariant every at in done..ids.size {
      identical(@circles.row(ids[at]), (old self).circles.row(ids[at]))
    }

    @leave_circle(tx, id)
  }
}

pub State is saved_state.Stored {
  keeps_members = true

  // This runs after every change. If a rule is broken, nothing is saved.
  fn rules(before: State, after: State, edit tx: Tx) {
    State { circles, reports } = after  // A new table won't compile until it's listed here.

    by_member = circles.all_changes(before.circles, (_, was, now) => {
      was?.plot_of(tx.user_id) is not none
        or now?.plot_of(tx.user_id) is not none
        or is_new_season(was, now)
        or is_repair(was, now, tx)
    })

    kept_by_member = tx.keeps_rule("within a season, only its members change a circle", by_member)
    proved require kept_by_member

    own_seat_only = circles.all_changes(before.circles, (_, was, now) => {
      other_members(was, tx.user_id) == other_members(now, tx.user_id)
    })

    kept_own_seat_only =
      tx.keeps_rule("a member joins or leaves only by their own request", own_seat_only)
    proved require kept_own_seat_only

    // Otherwise a member could make a neighbor's plot their own, and then tend it.
    free_plot_only = circles.all_changes(before.circles, (_, was, now) => {
      taken = now?.plot_of(tx.user_id)
      taken == was?.plot_of(tx.user_id)
        or other_members(now, tx.user_id).all(member => taken != member.plot)
    })

    kept_free_plot_only = tx.keeps_rule("a member takes only a free plot", free_plot_only)
    proved require kept_free_plot_only

    own_plot_only = circles.all_changes(before.circles, (_, was, now) => match (was, now) {
      (some(earlier), some(later)) =>
        is_new_season(was, now) or spares_neighbors(earlier, later, tx.user_id)
      else => true
    })

    kept_own_plot_only = tx.keeps_rule("a member tends only their own plot and seed", own_plot_only)
    proved require kept_own_plot_only

    on_time = circles.all_changes(before.circles, (id, was, now) => match (was, now) {
      (some(earlier), some(later)) if is_new_season(was, now) => {
        earlier.season_ends_at is some(due)
          and due <= tx.now
          and later.garden.season == earlier.garden.season + 1
          and reports.has((id, earlier.garden.season))
      }
      else => true
    })

    tx.guard_rule("a season ends once it's due, with a report", on_time)

    // Otherwise a move could bring the end forward, and the rule above would call that on time.
    end_stands = circles.all_changes(before.circles, (_, was, now) => match (was, now) {
      (some(earlier), some(later)) => is_new_season(was, now)
        or later.season_ends_at == earlier.season_ends_at
        or is_repair(was, now, tx)
      else => true
    })

    kept_end_stands = tx.keeps_rule("only the repair moves a season's end", end_stands)
    proved require kept_end_stands

    pace_stands = circles.all_changes(before.circles, (_, was, now) => match (was, now) {
      (some(earlier), some(later)) => later.calendar == earlier.calendar
      else => true
    })

    kept_pace_stands = tx.keeps_rule("a circle keeps its season length", pace_stands)
    proved require kept_pace_stands

    has_time = circles.all_changes(before.circles, (_, was, now) => match now?.season_ends_at {
      some(due) if was is none or is_new_season(was, now) => tx.now < due
      else => true
    })

    tx.guard_rule("a new season isn't due yet", has_time)

    // A report declares losses, so there mustn't be one that no season's end accounts for.
    reports_are_earned = reports.all_changes(before.reports, ((id, season), was, _) => {
      was is not none
        or (before.circles.get(id)?.garden.season == season
          and is_new_season(before.circles.get(id), circles.get(id)))
    })

    kept_reports_are_earned =
      tx.keeps_rule("a report is written only as its season ends", reports_are_earned)
    proved require kept_reports_are_earned

    reports_stand =
      reports.all_changes(before.reports, ((id, _), was, _) => was is none or not circles.has(id))
    kept_reports_stand = tx.keeps_rule("a report never changes", reports_stand)
    proved require kept_reports_stand

    // This one is only proved, since looking for every seed's parents would be slow. It leaves out
    // the tests that break a rule on purpose.
    if not tx.skips_proof {
      proved require every id: Text { is_fairly_played(before, after, id) }
    }
  }
}

spec fn is_fairly_played(before: State, after: State, id: Text) -> Bool {
  match (before.circles.row(id), after.circles.row(id)) {
    (none, some(now)) => fair_play.is_founded(now.garden)
    (some(was), some(now)) => identical(was.garden, now.garden)
      or fair_play.is_move(was.garden, now.garden)
      or (after.reports.row((id, was.garden.season)) is some(report)
        and fair_play.is_end_of_season(was.garden, now.garden, report.outcome))
    (_, none) => true
  }
}

fn is_new_season(was: Circle?, now: Circle?) -> Bool {
  was is some(earlier) and now is some(later) and earlier.garden.season != later.garden.season
}

// A repair is made for no member, and changes nothing but the end of a season that was over one and
// a half seasons away. It brings that within the same distance, and leaves half a season to play.
fn is_repair(was: Circle?, now: Circle?, tx: Tx) -> Bool {
  (some(earlier), some(later)) = (was, now) else return false
  (some(far), some(near)) = (earlier.season_ends_at, later.season_ends_at) else return false
  length = earlier.calendar.season_length
  tx.user_id == ""
    and length / 2 <= near - tx.now <= length * 3 / 2 < far - tx.now
    and later == Circle { ..earlier, season_ends_at: near }
}

fn other_members(circle: Circle?, user_id: Str) -> List<Member> {
  present = circle else return []
  present.members.filter(member => member.id != user_id)
}

fn spares_neighbors(was: Circle, now: Circle, user_id: Str) -> Bool {
  own = was.plot_of(user_id)
  was.garden.plants.filter(plant => own != plant.plot)
      == now.garden.plants.filter(plant => own != plant.plot)
    and was.garden.nets.filter(plot => own != plot) == now.garden.nets.filter(plot => own != plot)
    and was.garden.packets.filter(packet => packet.is_held_back and packet.keeper != own)
      == now.garden.packets.filter(packet => packet.is_held_back and packet.keeper != own)
}

// This takes a move's claim about its plot to the store's rule about its member.
proof fn confined_move_spares_neighbors(was: Circle, now: Circle, user_id: Str, own: PlotNumber) {
  claim if was.plot_of(user_id) == own and fair_play.is_confined_to(own, was.garden, now.garden) {
    spares_neighbors(was, now, user_id)
  }
}
