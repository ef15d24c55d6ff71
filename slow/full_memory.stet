// Fills the built server's memory with stored replies, which no scene can do by degrees. While only
// the account that did so is refused, /healthz says ok. Once anyone is, it doesn't.
// On a busy machine it takes over a minute, so the gate doesn't run it. After `stet build`, run:
//     DATA=$(mktemp -d) PROGRAM=tmp/main PORT=8099 URL=http://127.0.0.1:8099 \
//       stet run slow/full_memory.stet
import exec
import json { Json }
import settings
import tasks
import web

const senders = 16

data Session is Json { token: Text }
data Circle is Json { id: Text }
data Player { client: web.Client, circle: Text }

fn start() -> exec.Child {
  program = settings.program("PROGRAM") else panic("PROGRAM isn't set")
  options = exec.Start {
    output: :pipe,
    settings: [exec.EnvVar { name: "STET_MEMORY", value: "192M" }],
    overrides: exec.any_environment(),
  }

  :started(server) = exec.start(program, options) else panic("the server didn't start")
  if Exec.stream(server, :output)?.next() is none { panic("the server didn't start") }
  server
}

fn new_player(url: Url, name: Str) -> Player {
  var client = web.Client { site: web.site(url) }
  login = json.object().put("name", name).put("password", "a long password").finish()
  client.auth = web.bearer_from_secret(client.post_json<Session>("/join", login).token, url)
  circle = client.post_json<Circle>("/circles", `{"name":"Horta"}`).id
  _ = client.post_json<json.Tree>("/circles/{circle}/plot/sow", `{"packet":1,"count":6}`)
  Player { client, circle }
}

fn status_of(client: web.Client, path: Url, request: web.Request) -> Int {
  :response(response) = client.send(path, request) else panic("the server didn't answer")
  response.status
}

// Makes moves with new keys, and returns whether one was refused for want of room.
fn Player.runs_out_in(self, moves: Int) -> Bool {
  refused = tasks.map_index(senders, sender => {
    for move in 0..moves / senders {
      headers = [("idempotency-key", "{sender}-{move}"[..])]
      request = web.Request { method: "POST", headers, body: :json(`{"plants":[]}`) }
      status = status_of(@client, "/circles/{@circle}/plot/pull", request)
      if status == 507 { return true }
      if status != 200 { panic("a move got {status}") }
    }

    false
  })

  refused.has(true)
}

fn health(url: Url) -> Int {
  _ = tasks.sleep(1s)  // An answer is reused for a moment.
  status_of(web.Client { site: web.site(url) }, "/healthz", web.Request {})
}

fn main() {
  url = settings.url("URL") else panic("URL isn't set")
  if not settings.has("DATA") {
    panic("DATA isn't set, so this would fill the real data folder")
  }

  server = start()
  players = List.filled_by(12, i => new_player(url, "member{i}"))
  if not players[0].runs_out_in(90_000) { panic("one account's keys didn't fill the memory") }
  if health(url) != 200 { panic("one account's own limit made health bad") }

  if not players[1..].any(player => player.runs_out_in(900)) { panic("the memory isn't full") }
  if health(url) != 503 { panic("health is good while memory is full") }
  if exec.stop(server, :term, 10s) is not :exited(0) { panic("the server didn't stop cleanly") }
}
