// The routes for founding a circle.
import json { Json }
import server/http { Created, Reply, Request, Response, SignedIn }
import server/verbs { Verbs }
import ./circle { Circle, CircleName }
import ./state { database }

pub fn add_routes(edit router: http.Router<Text>) { router.write("POST /circles", found) }

data MemberView is Json { name: Text, plot: Int }
data CircleView is Json { id: Text, name: Text, invitation: Text, members: List<MemberView> }

fn circle_view(id: Str, circle: Circle) -> CircleView {
  members = circle.members.map(member => MemberView { name: member.name, plot: member.plot })
  CircleView { id, name: circle.name, invitation: circle.invitation, members }
}

data NewCircle is Json { name: CircleName }

fn found(caller: SignedIn<Text>, request: Request, new: NewCircle) -> Response {
  database.write(request, caller, (state, tx) => {
    (id, circle) = state.found_circle(edit tx, new.name)
    tx.mark_response_secret()  // It has the invitation.
    Created(circle_view(id, circle)).respond()
  })
}
