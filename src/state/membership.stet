// Founding, joining and leaving a circle.
part of state

const max_circles_per_member = 10

// The caller's circles, each with its id.
pub fn State.circles_of(self, caller: SignedIn<Text>) -> List<(Text, Circle)> {
  @circles.all_with_key(it => it.member, caller.id).to_list()
}

fn new_invitation() -> Text { "{uuid.v4(Random.bytes(16))}" }

fn State.check_quota(self, member_id: Str) {
  if @circles.count_by(it => it.member, member_id) >= max_circles_per_member {
    fail error.conflict(
      "You can be in {max_circles_per_member} circles at most.",
      code: "too_many_circles",
    )
  }
}

fn name_of_caller(tx: Tx) -> Text { error.found(tx.members.get(tx.user_id)).name }

// Returns the new circle and its id. The caller gets the first plot.
pub fn State.found_circle(
  edit self,
  edit tx: Tx,
  name: NewCircleName,
  calendar: Calendar,
) -> (Text, Circle) {
  @check_quota(tx.user_id)
  founder = Member { id: tx.user_id, name: name_of_caller(tx), plot: 1 }
  id = tx.new_id()
  var rng = new_rng()
  circle = Circle {
    name,
    invitation: new_invitation(),
    members: [founder],
    garden: Garden(edit rng),
    season_ends_at: tx.now + calendar.season_length,
    calendar,
  }

  @circles.insert(id, circle)
  (id, circle)
}

pub fn State.join_circle(edit self, tx: Tx, id: Str, invitation: Str) -> Circle {
  claim if succeeds {
    (old self).circles.row(id) is some(joined) and joined.invitation == invitation
  }

  var circle = error.found(@circles.get(id))
  if not sha256.constant_time_eq(circle.invitation, invitation) { fail error.not_found() }
  if circle.plot_of(tx.user_id) is not none {
    fail error.conflict("You're in this circle already.", code: "already_member")
  }

  @check_quota(tx.user_id)
  plot = circle.first_free_plot() else fail error.conflict("Every plot is taken.", code: "full")
  circle.members.push(Member { id: tx.user_id, name: name_of_caller(tx), plot })
  @circles.put(id, circle)
  circle
}

pub fn State.leave_circle(edit self, tx: Tx, id: Str) {
  seat = @admit(tx.user_id, id)
  var circle = seat.circle
  circle.garden.give_up(seat.plot)
  circle.members.retain(member => member.id != tx.user_id)
  circle.invitation = new_invitation()  // The one who left knows the old one.
  if circle.members.is_empty() {
    @circles.remove(id)
    _ = @reports.remove_range(:under(id))
  } else {
    @circles.put(id, circle)
  }
}

// The caller leaves their circles in the same change, so no invitation outlasts their account.
pub fn State.delete_account(edit self, edit tx: Tx) {
  member_id = tx.user_id
  tx.allow_when_full()
  @leave_all_circles(tx)
  members.remove_account(edit tx, member_id, members.as_self(), database)
}

// Takes the member that the change is made for out of all their circles.
pub fn State.leave_all_circles(edit self, tx: Tx) {
  State { circles: _, reports: _ } = self  // A new table won't compile until it's listed here.
  ids = @circles.all_with_key(it => it.member, tx.user_id).keys()
  for done, id in ids {
    invariant every other: Text { is_fairly_played(old self, self, other) }
    invariant every at in done..ids.size {
      identical(@circles.row(ids[at]), (old self).circles.row(ids[at]))
    }

    @leave_circle(tx, id)
  }
}
