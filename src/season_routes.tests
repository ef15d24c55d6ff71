import server/scenarios {
  Reply, anonymous, becomes_true, checkpoint, day, kill, main_host, move_clock, start, stored_rows,
  wait,
}
import ./main
import ./players {
  due_at, found_circle, invite, let_flower, pass_week, sign_up, sow, time_at, with_seasons_of,
  with_server,
}

with scenarios

test "a season ends after a week, and its seed can be sown in the next" {
  with_server(() => {
    ann = sign_up("ann")
    circle = found_circle(ann)
    _ = sow(ann, circle, 1, 10)
    _ = let_flower(ann, circle, [1, 2, 3, 4, 5, 6], net: true)
    expect ann.get(circle).text_at("season_ends_at").starts_with("2027-03-08T09:00")

    move_clock(day * 7 - 1m)
    wait(30s)
    expect ann.get(circle).int_at("season") == 1
    wait(1m)
    expect ann.get(circle).int_at("season") == 2
    expect ann.get(circle).text_at("season_ends_at").starts_with("2027-03-15T09:00")

    expect ann.get("{circle}/seasons").json_at("seasons.0.harvests")
      == `[{"packet":5,"plot":1,"variety":"roxa","seeds":18,"mothers":6,"fathered_by_other_plots":0,"fathered_by_other_varieties":0,"parents":null,"heirlooms":null}]`
    expect ann.get("{circle}/packets").text_at("packets.4.keeper") == "ann"
    expect sow(ann, circle, 5, 18).int_at("plants.size") == 4 + 18
  })
}

test "each season's points are added to the circle's" {
  with_server(() => {
    ann = sign_up("ann")
    circle = found_circle(ann)
    for _ in 0..2 { pass_week() }

    reports = ann.get("{circle}/seasons")
    first = [0, 1, 2, 3].sum(i => reports.int_at("seasons.1.varieties.{i}.points"))
    expect reports.int_at("seasons.1.points") == first and first > 300
    expect ann.get(circle).int_at("points") == first + reports.int_at("seasons.0.points")
  })
}

test "a server that was down for three weeks plays only the season that was open" {
  with_server(() => {
    ann = sign_up("ann")
    circle = found_circle(ann)
    kill()
    move_clock(day * 22)
    start([])
    wait(1m)
    expect ann.get(circle).int_at("season") == 2
    expect ann.get(circle).text_at("season_ends_at").starts_with("2027-03-29T09:00")
  })
}

test "a trial's pace is only for the circles that are founded under it" {
  with_seasons_of("6s", () => {
    ann = sign_up("ann")
    circle = found_circle(ann)
    founded_at = due_at(ann, circle) - 6s
    start(["SEASON=1s"])
    wait(founded_at + 14s - Clock.now())
    expect ann.get(circle).int_at("season") == 3
    expect due_at(ann, circle) == founded_at + 18s
    expect 900ms < due_at(ann, found_circle(ann)) - Clock.now() <= 1s
  })
}

test "a circle keeps its pace after an outage" {
  with_seasons_of("1m", () => {
    ann = sign_up("ann")
    circle = found_circle(ann)
    kill()
    move_clock(220s)
    start(["SEASON="])
    wait(5s)
    expect ann.get("{circle}/seasons")
      .text_at("seasons.0.ended_at")
      .starts_with("2027-03-01T09:03:4")
    expect ann.get(circle).text_at("season_ends_at").starts_with("2027-03-01T09:05:00")
    wait(80s)
    expect ann.get(circle).int_at("season") == 3
    expect ann.get(circle).text_at("season_ends_at").starts_with("2027-03-01T09:06:00")
  })
}

type Seconds = Int where 1 <= it <= 604_800
data Restart { season: Seconds?, outage: Seconds }

test "however the server is restarted, a circle's seasons have the length it was founded with" (
  founding: Seconds,
  restarts: [Restart; 3],
) {
  with_seasons_of("{founding}s", () => {
    ann = sign_up("ann")
    circle = found_circle(ann)
    (length, first_end) = (1s * founding, due_at(ann, circle))
    for restart in restarts {
      kill()
      move_clock(1s * restart.outage)
      start([if restart.season is some(seconds) { "SEASON={seconds}s" } else { "SEASON=" }])
      wait(100ms)

      shown = ann.get(circle)
      due = time_at(shown, "season_ends_at")
      if shown.int_at("season") == 1 {
        expect due == first_end
        continue
      }

      reports = ann.get("{circle}/seasons")
      previous = reports.int_at("seasons.0.season") - (shown.int_at("season") - 1)
      began = time_at(reports, "seasons.{previous}.ended_at")
      expect (due - first_end).ms() % length.ms() == 0
      expect length / 2 <= due - began < length * 3 / 2
    }
  })
}

test "whatever fails as a season ends, it's played once" {
  with_server(() => {
    ann = sign_up("ann")
    circle = found_circle(ann)
    _ = sow(ann, circle, 1, 4)
    _ = let_flower(ann, circle, [1, 2, 3, 4], net: false)
    simulate(() => pass_week())

    expect becomes_true(5m, () => ann.get(circle).int_at("season") == 2)
    expect ann.get("{circle}/seasons").int_at("seasons.size") == 1
    expect ann.get("{circle}/packets").int_at("packets.size") == 5
    expect ann.get("{circle}/packets").int_at("packets.4.seeds") == 16
  })
}

test "a circle that sows nothing loses every trait, and its game ends" {
  with_seasons_of("1m", () => {
    ann = sign_up("ann")
    circle = found_circle(ann)
    wait(8m)
    expect ann.get(circle).int_at("season") == 6
    expect ann.get(circle).json_at("season_ends_at") == "null"
    expect ann.get(circle).int_at("lost.size") == 32

    latest = ann.get("{circle}/seasons?limit=3")
    expect latest.int_at("seasons.size") == 3 and latest.int_at("seasons.0.season") == 5
    earliest = ann.get("{circle}/seasons?from={latest.text_at("next")}")
    expect earliest.int_at("seasons.size") == 2 and earliest.json_at("next") == "null"
    expect earliest.json_at("seasons.1.lost") == "[]"

    expect ann.delete("{circle}/members/me").status() == 204
    expect stored_rows("reports").is_empty()
  })
}

fn seasons_in(page: Reply) -> List<Int> {
  expect page.status() == 200
  List.filled_by(page.int_at("seasons.size"), i => page.int_at("seasons.{i}.season"))
}

test "a cursor that's unknown, or is another circle's, gives the first page of reports" {
  with_seasons_of("1m", () => {
    ann = sign_up("ann")
    (circle, other) = (found_circle(ann), found_circle(ann))
    wait(8m)
    page = "{circle}/seasons?limit=2"
    latest = ann.get(page)
    expect seasons_in(latest) == [5, 4]
    expect seasons_in(ann.get("{page}&from={latest.text_at("next")}")) == [3, 2]

    others_next = ann.get("{other}/seasons?limit=2").text_at("next")
    expect seasons_in(ann.get("{page}&from=junk")) == [5, 4]
    expect seasons_in(ann.get("{page}&from={others_next}")) == [5, 4]
  })
}

test "a page's limit is 1 to 100 reports" {
  with_seasons_of("1m", () => {
    ann = sign_up("ann")
    circle = found_circle(ann)
    wait(8m)
    for limit in ["0", "101", "x"] {
      refused = ann.get("{circle}/seasons?limit={limit}")
      expect refused.status() == 400 and refused.text_at("error") == "bad_request"
    }

    whole = ann.get("{circle}/seasons?limit=100")
    expect seasons_in(whole) == [5, 4, 3, 2, 1] and whole.json_at("next") == "null"
  })
}

test "a game that has ended has no seed, can still be joined, and isn't repaired" {
  with_seasons_of("1m", () => {
    (ann, bo) = (sign_up("ann"), sign_up("bo"))
    circle = found_circle(ann)
    wait(8m)
    expect ann.get("{circle}/packets").json_at("packets") == "[]"
    refused = sow(ann, circle, 1, 1)
    expect refused.status() == 404 and refused.text_at("error") == "no_such_packet"

    invite(ann, circle, bo)
    expect bo.get("{circle}/plot").int_at("plot") == 2

    start(["RESCHEDULE=1"])
    expect ann.get(circle).json_at("season_ends_at") == "null"
    expect anonymous().get("/healthz").status() == 200
  })
}

fn has_folder(path: Str) -> Bool { main_host().edit_disk(disk => disk.is_folder(path)) }

test "a SEASON that isn't 1s to 168h stops the server before it makes its data folder" {
  length = each("999ms", "169h", "weekly")
  scenarios.run(main.main, autostart: false, () => {
    since = checkpoint()
    start(["SEASON={length}", "DATA=fresh"])  // A scene's usual folder is made for it.
    expect since.exit_codes() == [2] and since.was_logged("SEASON")
    expect not has_folder("fresh")

    start(["SEASON=168h"])
    expect has_folder("fresh")
    ann = sign_up("ann")
    expect day * 7 - 1s < due_at(ann, found_circle(ann)) - Clock.now() <= day * 7
  })
}
