// The stored data, who may reach it, and the rules that every change follows.
part state/rules

import error
import random { Rng }
import sha256
import uuid
import server/http { SignedIn }
import server/members
import server/saved_state { Tx }
import server/store
import ./calendar { Calendar }
import ./circle { Circle, Member, NewCircleName, Report }
import ./garden { Garden, Refusal }
import ./plants { PlotNumber }
import ./fair_play
import ./refusals
import ./score
import ./seeds

const max_circles_per_member = 10

data CircleIndexes { member: store.Index<Text>, season_ends: store.Due }

CircleIndexes is store.Indexes<Text, Circle> {
  fn add_keys(edit self, _id: Text, circle: Circle) {
    for member in circle.members { @member.add(member.id) }
    @season_ends.add(circle.season_ends_at)
  }
}

// The tables are private, so a route can only reach a circle through the methods below.
pub type State {
  circles: store.Table<Text, Circle, store.InMemory, CircleIndexes> = store.Table(),
  reports: store.Table<(Text, Int), Report> = store.Table(),  // by circle and season
}

pub State is store.Tables

pub const database = saved_state.Database<State>.new()

// A circle as one of its members has it, with that member's plot.
pub data Seat { circle: Circle, plot: PlotNumber }

// Someone else's circle gets 404, as if it didn't exist.
fn State.seat_of(self, member_id: Str, id: Str) -> Seat {
  claim if succeeds {
    any member in result.circle.members { member.id == member_id and member.plot == result.plot }
  }

  circle = error.found(@circles.get(id))
  plot = error.found(circle.plot_of(member_id))
  Seat { circle, plot }
}

// A circle that was saved before the shelf had counts gets them here, and its next move saves them.
fn State.seat_with_counts(self, member_id: Str, id: Str) -> Seat {
  var seat = @seat_of(member_id, id)
  if not seat.circle.garden.keeps_counts {
    latest = @reports.all().under(id).reversed().limit(seeds.longest_life).values()
    seat.circle.garden.recover_counts(latest)
  }

  seat
}

pub fn State.seat(self, caller: SignedIn<Text>, id: Str) -> Seat {
  @seat_with_counts(caller.id, id)
}

// The caller's circles, each with its id.
pub fn State.circles_of(self, caller: SignedIn<Text>) -> List<(Text, Circle)> {
  @circles.all_with_key(it => it.member, caller.id).to_list()
}

// One page of a circle's past seasons, with their numbers, from the latest.
pub fn State.reports_of(
  self,
  caller: SignedIn<Text>,
  id: Str,
  cursor: Str,
  limit: Int,
) -> store.Page<(Int, Report)> {
  _ = @seat(caller, id)
  @reports.all().under(id).reversed().page(cursor, limit, ((_, season), report) => (season, report))
}

fn new_rng() -> Rng { random.new(Random.below(Int.max_value())) }

fn new_invitation() -> Text { "{uuid.v4(Random.bytes(16))}" }

fn State.check_quota(self, member_id: Str) {
  if @circles.count_by(it => it.member, member_id) >= max_circles_per_member {
    fail error.conflict(
      "You can be in {max_circles_per_member} circles at most.",
      code: "too_many_circles",
    )
  }
}

fn name_of_caller(tx: Tx) -> Text { error.found(tx.members.get(tx.user_id)).name }

// Returns the new circle and its id. The caller gets the first plot.
pub fn State.found_circle(
  edit self,
  edit tx: Tx,
  name: NewCircleName,
  calendar: Calendar,
) -> (Text, Circle) {
  @check_quota(tx.user_id)
  founder = Member { id: tx.user_id, name: name_of_caller(tx), plot: 1 }
  id = tx.new_id()
  var rng = new_rng()
  circle = Circle {
    name,
    invitation: new_invitation(),
    members: [founder],
    garden: Garden(edit rng),
    season_ends_at: tx.now + calendar.season_length,
    calendar,
  }

  @circles.insert(id, circle)
  (id, circle)
}

pub fn State.join_circle(edit self, tx: Tx, id: Str, invitation: Str) -> Circle {
  claim if succeeds {
    (old self).circles.row(id) is some(joined) and joined.invitation == invitation
  }

  var circle = error.found(@circles.get(id))
  if not sha256.constant_time_eq(circle.invitation, invitation) { fail error.not_found() }
  if circle.plot_of(tx.user_id) is not none {
    fail error.conflict("You're in this circle already.", code: "already_member")
  }

  @check_quota(tx.user_id)
  plot = circle.first_free_plot() else fail error.conflict("Every plot is taken.", code: "full")
  circle.members.push(Member { id: tx.user_id, name: name_of_caller(tx), plot })
  @circles.put(id, circle)
  circle
}

pub fn State.leave_circle(edit self, tx: Tx, id: Str) {
  seat = @seat_of(tx.user_id, id)
  var circle = seat.circle
  circle.garden.give_up(seat.plot)
  circle.members.retain(member => member.id != tx.user_id)
  circle.invitation = new_invitation()  // The one who left knows the old one.
  if circle.members.is_empty() {
    @circles.remove(id)
    _ = @reports.remove_range(:under(id))
  } else {
    @circles.put(id, circle)
  }
}

// Makes a move for the caller's own plot, and returns the circle as it is afterward.
pub fn State.tend(
  edit self,
  tx: Tx,
  id: Str,
  move: fn(edit Garden, PlotNumber) fails Refusal,
) -> Seat {
  var seat = @seat_with_counts(tx.user_id, id)
  spec was = seat.circle
  move(edit seat.circle.garden, seat.plot) catch refusal { fail refusals.to_error(refusal) }
  proof confined_move_spares_neighbors(was, seat.circle, tx.user_id, seat.plot)
  @circles.put(id, seat.circle)
  seat
}

pub fn State.season_ends(self) -> store.Times<Text> { @circles.times(it => it.season_ends) }

pub fn State.has_season_due_before(self, time: Moment) -> Bool {
  @circles.all_by(it => it.season_ends.index).before(time).limit(1).count() > 0
}

// The circles whose open seasons a wrong clock has left too far away.
pub fn State.stalled_circles(self, now: Moment) -> List<Text> {
  var ids = List<Text>()
  for row in @circles.all() {
    if row.value().repaired_end(now) is not none { ids.push(row.key()) }
  }

  ids
}

pub fn State.repair_season(edit self, tx: Tx, id: Str) {
  var circle = @circles.get(id) else panic("a circle that's stalled is there")
  circle.season_ends_at = circle.repaired_end(tx.now) else return
  @circles.put(id, circle)
}

pub fn State.end_season(edit self, tx: Tx, id: Str) {
  var circle = @circles.get(id) else panic("a circle that's due is there"), rng = new_rng()
  due = circle.season_ends_at else panic("a circle that's due has a time")
  season = circle.garden.season
  outcome = circle.garden.close_season(edit rng)
  scores = score.score_garden(circle.garden)
  circle.points += score.total(scores)
  circle.season_ends_at = if circle.garden.is_barren() {
    none
  } else {
    circle.calendar.next_end(due, tx.now)
  }

  @reports.insert((id, season), Report { ended_at: tx.now, outcome, scores })
  @circles.put(id, circle)
}

// The caller leaves their circles in the same change, so no invitation outlasts their account.
pub fn State.delete_account(edit self, edit tx: Tx) {
  member_id = tx.user_id
  tx.allow_when_full()
  @remove_member(edit tx, member_id)
  members.remove_account(edit tx, member_id, members.as_self(), database)
}

// Takes the member that the change is made for out of all their circles.
pub fn State.remove_member(edit self, edit tx: Tx, _member_id: Str) {
  State { circles: _, reports: _ } = self  // A new table won't compile until it's listed here.
  ids = @circles.all_with_key(it => it.member, tx.user_id).keys()
  for done, id in ids {
    invariant every other: Text { is_fairly_played(old self, self, other) }
    invariant every at in done..ids.size {
      identical(@circles.row(ids[at]), (old self).circles.row(ids[at]))
    }

    @leave_circle(tx, id)
  }
}
