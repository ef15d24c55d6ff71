// The stored data, who may reach it, and the rules that every change follows.
import error
import uuid
import server/saved_state { Tx }
import server/store
import ./circle { Circle, CircleName, Member }

const max_circles_per_member = 10

data CircleIndexes { member: store.Index<Text> }

CircleIndexes is store.Indexes<Text, Circle> {
  fn add_keys(edit self, _id: Text, circle: Circle) {
    for member in circle.members { @member.add(member.id) }
  }
}

// The tables are private, so a route can only reach a circle through the methods below.
pub type State { circles: store.Table<Text, Circle, store.InMemory, CircleIndexes> = store.Table() }
pub State is store.Tables

pub const database = saved_state.Database<State>.new()

fn new_invitation() -> Text { "{uuid.v4(Random.bytes(16))}" }

fn State.check_quota(self, member_id: Str) {
  if @circles.count_by(it => it.member, member_id) >= max_circles_per_member {
    fail error.conflict(
      "You can be in {max_circles_per_member} circles at most.",
      code: "too_many_circles",
    )
  }
}

fn name_of_caller(tx: Tx) -> Text { error.found(tx.members.get(tx.user_id)).name }

// Returns the new circle and its id. The caller gets the first plot.
pub fn State.found_circle(edit self, edit tx: Tx, name: CircleName) -> (Text, Circle) {
  @check_quota(tx.user_id)
  founder = Member { id: tx.user_id, name: name_of_caller(tx), plot: 1 }
  id = tx.new_id()
  circle = Circle { name, invitation: new_invitation(), members: [founder] }
  @circles.insert(id, circle)
  (id, circle)
}

// The library calls this, as the member, once they've deleted their account.
pub fn State.remove_member(edit self, edit tx: Tx, _member_id: Str) {
  State { circles: _ } = self  // A new table won't compile until it's listed here.
  for id in @circles.all_with_key(it => it.member, tx.user_id).keys() { @circles.remove(id) }
}

pub State is saved_state.Stored {
  keeps_members = true

  // This runs after every change. If a rule is broken, nothing is saved.
  fn rules(before: State, after: State, edit tx: Tx) {
    State { circles } = after  // A new table won't compile until it's listed here.

    by_member = circles.all_old_rows(before.circles, was => was.plot_of(tx.user_id) is not none)
    tx.guard_rule("only its members change a circle", by_member)
  }
}
