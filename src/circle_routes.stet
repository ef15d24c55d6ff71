// The routes for founding, joining and leaving a circle.
import json { Json }
import settings
import server/http { Created, Reply, Request, Response, SignedIn }
import server/verbs { Verbs }
import ./calendar { Calendar }
import ./circle { Circle, NewCircleName }
import ./genes { Trait }
import ./health
import ./plants { Bloom, PlotNumber }
import ./state { database }
import ./varieties { Variety }
import ./garden { Garden }

pub fn add_routes(edit router: http.Router<Text>) {
  router.write("POST /circles", found)
  router.read("GET /circles", list)
  router.read("GET /circles/:id", show)
  router.write("POST /circles/:id/members", join)
  router.write("DELETE /circles/:id/members/me", leave)
}

pub data MemberView is Json { name: Text, plot: Int }

// What can be seen of a plot over the fence, which is enough to plan around its pollen.
pub data StandView is Json { plot: Int, net: Bool, variety: Variety, bloom: Bloom, plants: Int }

pub data CircleView {
  id: Text,
  name: Text,
  invitation: Text,
  season: Int,
  season_ends_at: Moment?,
  points: Int,
  lost: List<Trait>,
  members: List<MemberView>,
  flowering: List<StandView>,
}

CircleView is Json { writes_null = true }

pub fn seen_in_flower(garden: Garden) -> List<(PlotNumber, Variety, Bloom)> {
  garden.plants
    .filter(plant => plant.is_flowering and not plant.is_bagged())
    .map(plant => (plant.plot, plant.variety, plant.bloom()))
}

fn stand_views(in_flower: [(PlotNumber, Variety, Bloom)], nets: [PlotNumber]) -> List<StandView> {
  var counts = Map<(PlotNumber, Variety, Bloom), Int>()
  for seen in in_flower { counts.increment(seen) }

  stands = counts.map(((plot, variety, bloom), plants) => {
    StandView { plot, net: nets.has(plot), variety, bloom, plants }
  })

  stands.sorted_by(stand => (stand.plot, stand.bloom.first_day))
}

pub fn circle_view(id: Str, circle: Circle) -> CircleView {
  members = circle.members.map(member => MemberView { name: member.name, plot: member.plot })
  CircleView {
    id,
    name: circle.name,
    invitation: circle.invitation,
    season: circle.garden.season,
    season_ends_at: circle.season_ends_at,
    points: circle.points,
    lost: circle.garden.lost,
    members,
    flowering: stand_views(seen_in_flower(circle.garden), circle.garden.nets),
  }
}

data NewCircle is Json { name: NewCircleName }

fn found(caller: SignedIn<Text>, request: Request, new: NewCircle) -> Response {
  health.save_move(request, caller, (state, tx) => {
    (id, circle) = state.found_circle(edit tx, new.name, settings.Given<Calendar>.get())
    tx.mark_response_secret()  // It has the invitation.
    Created(circle_view(id, circle)).respond()
  })
}

data CircleSummary is Json { id: Text, name: Text }
data CircleList is Json { circles: List<CircleSummary> }

fn list(caller: SignedIn<Text>, request: Request) -> CircleList {
  database.read(request, state => CircleList {
    circles: state.circles_of(caller)
      .map(((id, circle)) => CircleSummary { id, name: circle.name }),
  })
}

fn show(caller: SignedIn<Text>, request: Request, id: Str) -> CircleView {
  database.read(request, state => circle_view(id, state.seat(caller, id).circle))
}

data Joining is Json { invitation: Text }

fn join(caller: SignedIn<Text>, request: Request, id: Str, joining: Joining) -> Response {
  health.save_move(request, caller, (state, tx) => {
    circle = state.join_circle(tx, id, joining.invitation)
    tx.mark_response_secret()  // It has the invitation.
    Created(circle_view(id, circle)).respond()
  })
}

fn leave(caller: SignedIn<Text>, request: Request, id: Str) -> Response {
  health.save_move(request, caller, (state, tx) => {
    state.leave_circle(tx, id)
    http.empty(204)
  })
}
