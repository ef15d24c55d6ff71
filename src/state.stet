// The stored data, and how a member reaches a circle in it. Its other jobs are in the parts below.
part state/membership, state/repair, state/rules, state/seasons, state/upgrade

import error
import random { Rng }
import sha256
import uuid
import server/http { SignedIn }
import server/members
import server/saved_state { Tx }
import server/store
import ./calendar { Calendar }
import ./circle { Circle, Member, NewCircleName, Report }
import ./garden { Garden, Refusal }
import ./plants { PlotNumber }
import ./fair_play
import ./refusals
import ./score
import ./seeds

data CircleIndexes { member: store.Index<Text>, season_ends: store.Due }

CircleIndexes is store.Indexes<Text, Circle> {
  fn add_keys(edit self, _id: Text, circle: Circle) {
    for member in circle.members { @member.add(member.id) }
    @season_ends.add(circle.season_ends_at)
  }
}

// The tables are private, so a route can only reach a circle through this module's methods.
pub type State {
  circles: store.Table<Text, Circle, store.InMemory, CircleIndexes> = store.Table(),
  reports: store.Table<(Text, Int), Report> = store.Table(),  // by circle and season
}

pub State is store.Tables

pub const database = saved_state.Database<State>.new()

// A circle as one of its members has it, with that member's plot.
pub data Seat { circle: Circle, plot: PlotNumber }

// The check of membership, which gives the circle as it's saved. Someone else's circle gets 404, as
// if it didn't exist.
fn State.admit(self, member_id: Str, id: Str) -> Seat {
  claim if succeeds {
    any member in result.circle.members { member.id == member_id and member.plot == result.plot }
  }

  circle = error.found(@circles.get(id))
  plot = error.found(circle.plot_of(member_id))
  Seat { circle, plot }
}

// The circle for a route to show to the caller.
pub fn State.seat(self, caller: SignedIn<Text>, id: Str) -> Seat {
  var seat = @admit(caller.id, id)
  @upgrade_old_shelf(id, edit seat.circle.garden)
  seat
}

// Makes a move for the caller's own plot, and returns the circle as it is afterward.
pub fn State.tend(
  edit self,
  tx: Tx,
  id: Str,
  move: fn(edit Garden, PlotNumber) fails Refusal,
) -> Seat {
  var seat = @admit(tx.user_id, id)
  @upgrade_old_shelf(id, edit seat.circle.garden)
  spec was = seat.circle
  move(edit seat.circle.garden, seat.plot) catch refusal { fail refusals.to_error(refusal) }
  proof confined_move_spares_neighbors(was, seat.circle, tx.user_id, seat.plot)
  @circles.put(id, seat.circle)
  seat
}

fn new_rng() -> Rng { random.new(Random.below(Int.max_value())) }
