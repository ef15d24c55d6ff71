// Plays the largest circle on the built server: twelve plots, all full and in flower and with three
// hand crosses each, for as many seasons as seed can keep. Then it kills the server, and looks for
// the game on the disk.
import exec
import json { Json }
import settings
import tasks
import web

const plots = 12
const plants = 24
const crosses = 3
const seasons = 5

fn start() -> exec.Child {
  program = settings.program("PROGRAM") else panic("PROGRAM isn't set")
  options = exec.Start {
    output: :pipe,
    settings: [exec.EnvVar { name: "SEASON", value: "5s" }],
    overrides: exec.any_environment(),
  }

  :started(server) = exec.start(program, options) else panic("the server didn't start")
  if Exec.stream(server, :output)?.next() is none { panic("the server didn't start") }
  server
}

data Session is Json { token: Text }
data Circle is Json { id: Text, invitation: Text, season: Int, points: Int }
data Bloom is Json { first_day: Int }
data Plant is Json { plant: Int, bloom: Bloom }
data Cross is Json { mother: Int, father: Int }
data Plot is Json { plants: List<Plant> }
data Harvest is Json { packet: Int, seeds: Int, parents: json.Tree, heirlooms: json.Tree }
data Report is Json { season: Int, points: Int, harvests: List<Harvest> }
data Reports is Json { seasons: List<Report> }
data Packet is Json { packet: Int, heirlooms: json.Tree }
data Shelf is Json { packets: List<Packet> }

fn sign_up(url: Url, name: Str) -> web.Client {
  var client = web.Client { site: web.site(url) }
  login = json.object().put("name", name).put("password", "a long password").finish()
  client.auth = web.bearer_from_secret(client.post_json<Session>("/join", login).token, url)
  client
}

fn put(member: web.Client, id: Str, part: Str, body: Str) {
  _ = member.request("/circles/{id}/plot/{part}", web.Request { method: "PUT", body: :json(body) })
}

fn fill_plot(member: web.Client, id: Str, packet: Int) {
  sowing = json.object().put("packet", packet).put("count", plants).finish()
  sown = member.post_json<Plot>("/circles/{id}/plot/sow", sowing).plants
  choice = json.object().put("plants", sown.map(each => each.plant)).put("net", false).finish()
  put(member, id, "flowering", choice)

  // In the middle of the plot's bloom, each plant flowers with the next.
  middle = sown.sorted_by(each => each.bloom.first_day)[plants / 2..]
  pairs =
    List.filled_by(crosses, i => Cross { mother: middle[i].plant, father: middle[i + 1].plant })
  put(member, id, "crosses", json.object().put("crosses", pairs).finish())
}

fn report_of(member: web.Client, id: Str, season: Int) -> Report {
  for _ in 0..600 {
    reports = member.get_json<Reports>("/circles/{id}/seasons").seasons
    if reports.first_where(report => report.season == season) is some(report) { return report }
    _ = tasks.sleep(100ms)
  }

  panic("the season didn't end")
}

fn main() {
  url = settings.url("URL") else panic("URL isn't set")
  var server = start()
  members = List.filled_by(plots, i => sign_up(url, "member{i}"))
  circle = members[0].post_json<Circle>("/circles", `{"name":"Horta"}`)
  invitation = json.object().put("invitation", circle.invitation).finish()
  for member in members[1..] {
    _ = member.post_json<Circle>("/circles/{circle.id}/members", invitation)
  }

  var packets = List.filled_by(plots, i => i % 4 + 1), reports = List<Report>()
  for season in 1..=seasons {
    for i, member in members { fill_plot(member, circle.id, packets[i]) }
    report = report_of(members[0], circle.id, season)
    full = List.filled(plots, 4 * (plants - crosses)) + List.filled(plots * crosses, 6)
    if report.harvests.map(harvest => harvest.seeds) != full {
      panic("a plot didn't get a full harvest")
    }

    shelf = members[0].get_json<Shelf>("/circles/{circle.id}/packets").packets
    fresh = report.harvests.map(made => Packet { packet: made.packet, heirlooms: made.heirlooms })
    if shelf.last_items(fresh.size) != fresh { panic("the shelf's counts aren't the report's") }

    packets = report.harvests.map(harvest => harvest.packet)
    reports.push(report)
  }

  _ = exec.stop(server, :kill, 0s)
  server = start()
  for report in reports {
    if report_of(members[0], circle.id, report.season) != report { panic("a report has changed") }
  }

  if exec.stop(server, :term, 10s) is not :exited(0) { panic("the server didn't stop cleanly") }
}
