// Tests of the whole server, which find each route by themselves.
import server/access_test { Customer }
import server/request_search
import server/scenarios { move_clock, wait }
import ./players {
  cross, delete_account, found_circle, hold_back, let_flower, pull, sign_up, sow, with_seasons_of,
}

with scenarios

// With these, a search meets the ends of many seasons.
fn with_short_seasons(scene: fn()) { with_seasons_of("2m", scene) }

// These let a test start the server with some routes of its own.
pub fn add_real_routes(edit router: http.Router<Text>) { add_routes(edit router) }
pub fn real_sign_in(request: http.SignInRequest) -> auth.SignIn<Text> { sign_in(request) }

// A customer is one circle.
fn set_up_customer(name: Str) -> Customer {
  (founder, neighbor, spare) = (sign_up(name), sign_up("{name}2"), sign_up("{name}3"))
  circle = found_circle(founder, neighbors: [spare, neighbor])
  expect sow(founder, circle, 1, 6).status() == 200
  expect pull(founder, circle, [6]).status() == 200
  expect let_flower(founder, circle, [1, 2, 3, 4], net: true).status() == 200
  expect cross(founder, circle, [(1, 2)]).status() == 200
  move_clock(2m)
  wait(5s)
  expect sow(founder, circle, 2, 4).status() == 200
  expect hold_back(founder, circle, 5).status() == 204
  expect delete_account(sign_up("{name}4")).status() == 204
  leave = spare.new_request("DELETE", "{circle}/members/me", "")
  Customer { people: [founder, neighbor, spare], leavers: [(spare, leave)] }
}

test "each route keeps circles apart" {
  set_time_limit(5m)
  access_test.run(with_short_seasons, set_up_customer, [
    :shared_input("POST /circles/:id/members", "invitation"),  // It works for whoever has it.
  ])
}

test "no sequence of requests breaks a rule" (seed: request_search.Seed) {
  set_time_limit(120s)
  request_search.run(with_short_seasons, seed, set_up_customer)
}
