// The limits on sowing seed that isn't the plot's own.
import server/scenarios { TestClient }
import ./players { found_circle, invite, pass_week, pull_all, sign_up, sow, with_server }

with scenarios

// Ann, Bo and Cy have plots 1, 2 and 3.
fn circle_of_three() -> (TestClient, TestClient, TestClient, Text) {
  (ann, bo, cy) = (sign_up("ann"), sign_up("bo"), sign_up("cy"))
  circle = found_circle(ann)
  for member in [bo, cy] { invite(ann, circle, member) }
  (ann, bo, cy, circle)
}

test "a member who sows and pulls up over and over can't end the game" {
  with_server(() => {
    (ann, bo, _, circle) = circle_of_three()
    for packet in 1..=4 {
      for count in [24, 24, 24, 24, 4] {
        _ = sow(bo, circle, packet, count)
        _ = pull_all(bo, circle)
      }
    }

    shelf = ann.get("{circle}/packets")
    expect [0, 1, 2, 3].map(at => shelf.int_at("packets.{at}.seeds")) == [52, 100, 100, 100]
    pass_week()
    expect ann.get(circle).json_at("season_ends_at") != "null"
  })
}
