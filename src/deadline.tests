// Moves that meet the end of a season. Each has to fall wholly in the season that its reply names.
import tasks
import server/scenarios { Reply, TestClient, checkpoint, stored_rows, wait }
import ./players { cross, due_at, found_circle, let_flower, race, sign_up, sow, with_seasons_of }

with scenarios

// Makes a request from about 2.5 ms before the season is due to end, to as long after.
fn race_the_end(
  member: TestClient,
  circle: Str,
  delays: [u8],
  request: concurrent fn(Int) -> Reply,
) -> List<Reply> {
  _ = tasks.sleep(due_at(member, circle) - Clock.now() - 2_500us)
  replies = race(delays, request)
  wait(1s)
  replies
}

test "a net and a choice of flowers count just if they were in time" (delays: [u8; 2]) {
  with_seasons_of("10s", () => {
    (ann, bo) = (sign_up("ann"), sign_up("bo"))
    circle = found_circle(ann, neighbors: [bo])
    for member in [ann, bo] { _ = sow(member, circle, 1, 4) }
    _ = let_flower(ann, circle, [1, 2, 3, 4], net: false)
    replies = race_the_end(ann, circle, delays, i => {
      if i == 0 {
        let_flower(ann, circle, [1, 2, 3, 4], net: true)
      } else {
        let_flower(bo, circle, [5, 6, 7, 8], net: false)
      }
    })

    reports = ann.get("{circle}/seasons")
    expect reports.int_at("seasons.size") == 1
    if replies[0].status() == 200 {
      expect replies[0].int_at("season") == 1
      expect reports.int_at("seasons.0.harvests.0.seeds") == 12
      expect reports.int_at("seasons.0.harvests.0.fathered_by_other_plots") == 0
    } else {
      expect replies[0].text_at("error") == "no_such_plant"  // They had flowered and died.
      expect reports.int_at("seasons.0.harvests.0.seeds") == 16
    }

    expect ann.get("{circle}/plot").body
      == `{"season":2,"plot":1,"net":false,"may_borrow":48,"plants":[],"crosses":[]}`
    if replies[1].int_at("season") == 1 {
      expect reports.int_at("seasons.0.harvests.1.mothers") == 4
      expect bo.get("{circle}/plot").int_at("plants.size") == 0
    } else {
      expect reports.int_at("seasons.0.harvests.size") == 1
      expect reports.int_at("seasons.0.harvests.0.fathered_by_other_plots") == 0
      expect bo.get("{circle}/plot").body == replies[1].body
    }
  })
}

test "a cross gets its packet just if it was in time" (delay: u8) {
  with_seasons_of("10s", () => {
    ann = sign_up("ann")
    circle = found_circle(ann)
    _ = sow(ann, circle, 1, 2)
    _ = let_flower(ann, circle, [1, 2], net: false)
    crossed = race_the_end(ann, circle, [delay], _ => cross(ann, circle, [(1, 2)]))[0]

    shelf = ann.get("{circle}/packets")
    expect shelf.int_at("packets.size") == 5
    if crossed.status() == 200 {
      expect crossed.int_at("season") == 1 and shelf.int_at("packets.4.seeds") == 6
      expect shelf.int_at("packets.4.parents.father.plant") == 2
    } else {
      expect crossed.text_at("error") == "no_such_plant" and shelf.int_at("packets.4.seeds") == 8
      expect shelf.json_at("packets.4.parents") == "null"
    }

    expect ann.get("{circle}/plot").json_at("crosses") == "[]"
  })
}

test "a sowing that meets the end of a season takes its seed once" (delay: u8) {
  with_seasons_of("10s", () => {
    ann = sign_up("ann")
    circle = found_circle(ann)
    sown = race_the_end(ann, circle, [delay], _ => sow(ann, circle, 1, 10))[0]

    plot = ann.get("{circle}/plot")
    expect plot.int_at("season") == 2 and plot.json_at("plants") == sown.json_at("plants")
    expect plot.int_at("plants.size") == 10
      and plot.int_at("plants.9.sown_in") == sown.int_at("season")
    expect plot.int_at("may_borrow") == if sown.int_at("season") == 2 { 38 } else { 48 }
    expect ann.get("{circle}/packets").int_at("packets.0.seeds") == 90
    expect ann.get("{circle}/seasons").int_at("seasons.0.varieties.0.population") == 100
  })
}

test "the last seed either saves its traits, or is too late to be sown" (delay: u8) {
  with_seasons_of("10s", () => {
    ann = sign_up("ann")
    circle = found_circle(ann)
    wait(45s)  // The founding seed's last season is the fifth.
    sown = race_the_end(ann, circle, [delay], _ => sow(ann, circle, 1, 1))[0]

    after = ann.get(circle)
    expect after.int_at("season") == 6
    if sown.status() == 200 {
      expect sown.int_at("season") == 5 and after.json_at("season_ends_at") != "null"
      for gene in 0..8 {
        expect not after.json_at("lost").contains(sown.json_at("plants.0.traits.{gene}"))
      }
    } else {
      expect sown.text_at("error") == "no_such_packet"
      expect after.int_at("lost.size") == 32 and after.json_at("season_ends_at") == "null"
    }
  })
}

test "a circle that's left as its season ends leaves nothing behind" (delay: u8) {
  with_seasons_of("10s", () => {
    ann = sign_up("ann")
    (circle, since) = (found_circle(ann), checkpoint())
    expect race_the_end(ann, circle, [delay], _ => ann.delete("{circle}/members/me"))[0].status()
      == 204
    expect stored_rows("circles").is_empty() and stored_rows("reports").is_empty()
    expect not since.was_logged("panic")
  })
}
