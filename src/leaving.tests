// However a member leaves, it takes effect for everyone by the time that they're told so.
import server/scenarios { Reply, TestClient }
import ./players
import ./players { found_circle, harvest_roxa, hold_back, invitation_to, invite, sign_up, sow }

with scenarios

type Exit = leave_circle | delete_account

fn leave(member: TestClient, circle: Str, exit: Exit) -> Reply {
  match exit {
    :leave_circle => member.delete("{circle}/members/me")
    :delete_account => players.delete_account(member)
  }
}

// Ann has plot 1 and holds back packet 5. Bo has plot 2, and Cy has the invitation.
data Scene { ann: TestClient, bo: TestClient, cy: TestClient, circle: Text, invitation: Text }

fn before_ann_leaves() -> Scene {
  (ann, bo, cy) = (sign_up("ann"), sign_up("bo"), sign_up("cy"))
  _ = found_circle(ann)  // A deleted account has to leave more than its first circle.
  circle = found_circle(ann, neighbors: [bo])
  harvest_roxa(ann, circle, plants: 4, net: false)
  expect hold_back(ann, circle, 5).status() == 204
  Scene { ann, bo, cy, circle, invitation: invitation_to(circle, ann) }
}

// The ways for the others to tell whether Ann has left.
type Sign = members | invitation | plot | seed

fn Scene.shows_ann_gone(self, sign: Sign) -> Bool {
  match sign {
    :members => @bo.get(@circle).json_at("members") == `[{"name":"bo","plot":2}]`
    :invitation => @cy.post("{@circle}/members", @invitation).status() == 404
    :plot => {
      invite(@bo, @circle, @cy)
      @cy.get("{@circle}/plot").int_at("plot") == 1
    }
    :seed => sow(@bo, @circle, 5, 1).status() == 200
  }
}

test "the very next request finds a member gone, in any order of the server's tasks" {
  (exit, sign) = (each(Exit.all), each(Sign.all))
  players.with_server(() => {
    scene = before_ann_leaves()
    simulate(only: [], () => {
      expect leave(scene.ann, scene.circle, exit).status() == 204
      expect scene.shows_ann_gone(sign)
    })
  })
}

test "whatever fails, a member has left wholly or not at all" {
  exit = each(Exit.all)
  players.with_server(() => {
    scene = before_ann_leaves()
    reply = simulate(() => leave(scene.ann, scene.circle, exit))
    has_left = scene.ann.get(scene.circle).status() != 200
    if reply.end is :status(204) { expect has_left }
    for sign in [Sign.members, :seed, :invitation] { expect scene.shows_ann_gone(sign) == has_left }
  })
}
