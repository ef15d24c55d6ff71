// Steps that the scenes share.
import json
import tasks
import time
import server/scenarios { Reply, TestClient, anonymous, as_user, day, move_clock, wait }
import ./hand_crosses { HandCross }
import ./main

pub fn with_server(scene: fn()) { scenarios.run(main.main, scene) }

// The server is started with `length` as its SEASON.
pub fn with_seasons_of(length: Str, scene: fn()) {
  scenarios.run(main.main, settings: ["SEASON={length}"], scene)
}

pub fn sign_up(name: Str) -> TestClient {
  as_user(name).with_login(anonymous().post("/join", "name={name}&password={name}+password", :form))
}

pub fn log_in(name: Str) -> TestClient {
  as_user(name)
    .with_login(anonymous().post("/login", "name={name}&password={name}+password", :form))
}

pub fn delete_account(member: TestClient) -> Reply {
  member.call("DELETE", "/me", json.object().put("password", "{member.name} password").finish())
}

// Returns the new circle's path. The founder has plot 1, and the neighbors the next ones in order.
pub fn found_circle(founder: TestClient, neighbors: [TestClient] = []) -> Text {
  circle = "/circles/{founder.post("/circles", `{"name":"Horta"}`).text_at("id")}"
  for neighbor in neighbors { invite(founder, circle, neighbor) }
  circle
}

// Returns the body of a request to join.
pub fn invitation_to(circle: Str, member: TestClient) -> Text {
  json.object().put("invitation", member.get(circle).text_at("invitation")).finish()
}

pub fn invite(member: TestClient, circle: Str, newcomer: TestClient) {
  expect newcomer.post("{circle}/members", invitation_to(circle, member)).status() == 201
}

pub fn sow(member: TestClient, circle: Str, packet: Int, count: Int) -> Reply {
  member.post("{circle}/plot/sow", json.object().put("packet", packet).put("count", count).finish())
}

pub fn pull(member: TestClient, circle: Str, plants: List<Int>) -> Reply {
  member.post("{circle}/plot/pull", json.object().put("plants", plants).finish())
}

pub fn pull_all(member: TestClient, circle: Str) -> Reply {
  plot = member.get("{circle}/plot")
  plants = List.filled_by(plot.int_at("plants.size"), i => plot.int_at("plants.{i}.plant"))
  pull(member, circle, plants)
}

pub fn hold_back(keeper: TestClient, circle: Str, packet: Int) -> Reply {
  keeper.put("{circle}/packets/{packet}", `{"held_back":true}`)
}

pub fn offer(keeper: TestClient, circle: Str, packet: Int) -> Reply {
  keeper.put("{circle}/packets/{packet}", `{"held_back":false}`)
}

pub fn let_flower(member: TestClient, circle: Str, plants: List<Int>, net: Bool) -> Reply {
  member.put(
    "{circle}/plot/flowering",
    json.object().put("plants", plants).put("net", net).finish(),
  )
}

// Returns the number of the last plant of this variety that opens on `first_day`.
pub fn find_plant(plot: Reply, variety: Str, first_day: Int) -> Int {
  for i in reverse 0..plot.int_at("plants.size") {
    if plot.text_at("plants.{i}.variety") == variety
        and plot.int_at("plants.{i}.bloom.first_day") == first_day {
      return plot.int_at("plants.{i}.plant")
    }
  }

  panic("no such plant came up")
}

// Each pair is a mother and a father.
pub fn cross(member: TestClient, circle: Str, pairs: [(Int, Int)]) -> Reply {
  crosses = pairs.map(((mother, father)) => HandCross { mother, father })
  member.put("{circle}/plot/crosses", json.object().put("crosses", crosses).finish())
}

// Returns each trait's name and carriers, from the `heirlooms` of the packet or harvest at `path`.
pub fn heirlooms_at(reply: Reply, path: Str) -> List<(Text, Int)> {
  List.filled_by(reply.int_at("{path}.heirlooms.size"), i => {
    (reply.text_at("{path}.heirlooms.{i}.name"), reply.int_at("{path}.heirlooms.{i}.carriers"))
  })
}

// How many of the plot's plants show the trait.
pub fn showing(plot: Reply, name: Str) -> Int {
  List
    .filled_by(plot.int_at("plants.size"), i => plot.json_at("plants.{i}.traits"))
    .count(traits => traits.contains("\"{name}\""))
}

pub fn time_at(reply: Reply, path: Str) -> Moment {
  time.parse(reply.text_at(path)) else panic("it isn't a time")
}

// When the circle's open season is to end.
pub fn due_at(member: TestClient, circle: Str) -> Moment {
  time_at(member.get(circle), "season_ends_at")
}

// Moves the clock on by a week, and gives the server time to end the season.
pub fn pass_week() {
  move_clock(day * 7)
  wait(5s)
}

// Plays a new circle's first season, in which only the keeper's Roxa flower. Their ordinary seed is
// packet 5, and the crosses' packets come after it.
pub fn harvest_roxa(
  keeper: TestClient,
  circle: Str,
  plants: Size,
  net: Bool,
  crosses: [(Int, Int)] = [],
) {
  _ = sow(keeper, circle, 1, plants)
  _ = let_flower(keeper, circle, List.filled_by(plants, i => i + 1), net)
  if not crosses.is_empty() { _ = cross(keeper, circle, crosses) }
  pass_week()
}

// Makes one request for each delay, all within about 5 ms, and lets the simulator order the tasks.
// It tries only a few orders of a long scene, so a test draws the delays to get more.
pub fn race(delays: [u8], request: concurrent fn(Int) -> Reply) -> List<Reply> {
  simulate(only: [], () => tasks.map_index(delays.size, i => {
    _ = tasks.sleep(20us * delays[i])
    request(i)
  }))
}
