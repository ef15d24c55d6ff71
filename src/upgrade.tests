// Scenes that start the server on data that an earlier version saved, and then a model of the
// counts that an old shelf gets.
import server/scenarios { TestClient, day, kill, move_clock, start, wait, write_file }
import ./main
import ./moves { Move, make_move, plant_numbered }
import ./players {
  cross, due_at, heirlooms_at, invite, let_flower, log_in, pass_week, pull_all, sign_up, sow,
}
import ./shelf_counts { Pinch, expected_counts, harvest_crosses, with_pinches }

with scenarios

// The data that the last version with no limits on borrowing saved in a scene. A week in, its
// circle is in season 2, and Bo has sown 10 of the 24 seeds that Ann harvested as packet 5.
const before_limits = embed "before_limits/"

// The same, from the last version with no hand crosses. Ann has harvested 16 seeds as packet 5, and
// in season 2 Bo has sown plants 5 and 6, which are Roxa.
const before_crosses = embed "before_crosses/"

// The same, from the last version with no counts on the shelf. Ann and Bo share three circles, each
// in season 3, with a cross of Roxa from season 1 as packet 6. The tests say what's been sown.
const before_counts = embed "before_counts/"

// The same, from the last version whose circles kept no season length. Under SEASON=1m, Ann has
// just founded a circle, with a newline in its name.
const before_calendars = embed "before_calendars/"

// Starts the server on one of those folders, this long after the scene that saved it began.
fn with_old_data(folder: [(Str, [u8])], after: Duration, settings: [Text] = [], scene: fn()) {
  scenarios.run(main.main, autostart: false, () => {
    for (name, contents) in folder { write_file("data/{name}", contents) }
    move_clock(after)
    start(settings)
    scene()
  })
}

// The path of the circle at this place in the member's list.
fn saved_circle(member: TestClient, place: Int) -> Text {
  "/circles/{member.get("/circles").text_at("circles.{place}.id")}"
}

test "in the season that's open at the upgrade, nothing counts as borrowed yet" {
  with_old_data(before_limits, after: day * 8, () => {
    (ann, bo) = (log_in("ann"), log_in("bo"))
    circle = saved_circle(bo, 0)
    plot = bo.get("{circle}/plot")
    expect plot.int_at("season") == 2 and plot.int_at("plants.size") == 10
    expect plot.int_at("may_borrow") == 48
    shelf = bo.get("{circle}/packets")
    expect shelf.int_at("packets.4.seeds") == 14 and shelf.int_at("packets.4.to_lend") == 7

    // The half stays that of the 14, however many its keeper sows.
    expect sow(ann, circle, 5, 4).status() == 200
    expect sow(bo, circle, 5, 8).text_at("error") == "keepers_share"
    expect sow(bo, circle, 5, 7).int_at("may_borrow") == 41
    expect bo.get("{circle}/packets").int_at("packets.4.to_lend") == 0

    pass_week()
    expect sow(bo, circle, 5, 3).int_at("may_borrow") == 45
  })
}

test "a circle from before hand crosses has none, and a new one outlasts its member" {
  with_old_data(before_crosses, after: day * 8, () => {
    (ann, bo) = (log_in("ann"), log_in("bo"))
    circle = saved_circle(bo, 0)
    shelf = bo.get("{circle}/packets")
    expect shelf.int_at("packets.size") == 5
    for i in 0..5 { expect shelf.json_at("packets.{i}.parents") == "null" }
    expect bo.get("{circle}/seasons").json_at("seasons.0.harvests")
      == `[{"packet":5,"plot":1,"variety":"roxa","seeds":16,"mothers":4,"fathered_by_other_plots":0,"fathered_by_other_varieties":0,"parents":null,"heirlooms":null}]`
    expect bo.get("{circle}/plot").json_at("crosses") == "[]"

    _ = let_flower(bo, circle, [5, 6], net: false)
    expect cross(bo, circle, [(5, 6)]).status() == 200
    expect bo.delete("{circle}/members/me").status() == 204
    kill()
    start([])

    cy = sign_up("cy")
    invite(ann, circle, cy)
    plot = cy.get("{circle}/plot")
    expect plot.int_at("plot") == 2 and plot.json_at("crosses") == `[{"mother":5,"father":6}]`

    pass_week()
    later = cy.get("{circle}/packets")
    expect later.int_at("packets.size") == 6
    expect later.int_at("packets.5.plot") == 2 and later.int_at("packets.5.seeds") == 6
  })
}

fn carriers_in_packet_6(member: TestClient, circle: Str) -> List<Int> {
  heirlooms_at(member.get("{circle}/packets"), "packets.5").map(count => count.1)
}

// Five seeds were sown in season 2, and nothing since. These are the last seed's traits.
test "a cross that's on the shelf at the upgrade gets the counts of the seed that's left" {
  with_old_data(before_counts, after: day * 17, () => {
    bo = log_in("bo")
    circle = saved_circle(bo, 0)
    shelf = bo.get("{circle}/packets")
    expect shelf.int_at("packets.size") == 6 and shelf.int_at("packets.5.seeds") == 1
    for i in 0..5 { expect shelf.json_at("packets.{i}.heirlooms") == "null" }
    expect carriers_in_packet_6(bo, circle) == [1, 1, 0, 1, 0, 1, 0, 1, 1, 1, 1]

    kill()
    start([])
    expect bo.get("{circle}/packets").body == shelf.body

    expect pull_all(bo, circle).status() == 200
    kill()
    start([])
    expect bo.get("{circle}/packets").body == shelf.body
  })
}

// Season 3 began with five seeds, of which two carried nutty, the fourth trait. Bo has sown two,
// and one of his plants hides it.
test "the upgrade doesn't tell what the open season's seedlings hide" {
  with_old_data(before_counts, after: day * 17, () => {
    bo = log_in("bo")
    circle = saved_circle(bo, 1)
    counts: List<Int> = [2, 3, 3, 2, 0, 3, 0, 2, 3, 0, 3]
    expect carriers_in_packet_6(bo, circle) == counts
    expect pull_all(bo, circle).status() == 200
    expect carriers_in_packet_6(bo, circle) == counts
  })
}

// In season 3, Bo has sown two seeds and pulled them up, and then sown a third. The report gives 4
// for slender and 1 for frost_hardy, and the three seeds that are left have 2 and 0.
test "the upgrade doesn't tell what was hidden by plants that the open season has pulled up" {
  with_old_data(before_counts, after: day * 17, () => {
    bo = log_in("bo")
    circle = saved_circle(bo, 2)
    expect carriers_in_packet_6(bo, circle) == [3, 3, 3, 3, 0, 3, 3, 1, 3, 0, 3]
    pass_week()
    expect heirlooms_at(bo.get("{circle}/packets"), "packets.5").has(("frost_hardy", 0))
  })
}

test "a circle that kept no season length ends its open season when it's due, and is then weekly" {
  with_old_data(before_calendars, after: 30s, settings: ["SEASON=1s"], () => {
    ann = log_in("ann")
    circle = saved_circle(ann, 0)
    due = due_at(ann, circle)
    expect "{due}".starts_with("2027-03-01T09:01:00")
    wait(28s)
    expect ann.get(circle).int_at("season") == 1
    wait(1m)
    expect ann.get(circle).int_at("season") == 2 and due_at(ann, circle) == due + day * 7
    expect ann.get(circle).text_at("name") == "a\nb"
    expect sow(ann, circle, 1, 4).status() == 200
  })
}

// What the shelf should give a cross, going by its report and by this season's standing plants.
fn reported_counts(garden: Garden, packet: Packet, reports: [Report]) -> List<Carriers>? {
  harvests = reports.flat_map(report => report.outcome.harvests)
  seen = garden.plants
    .filter(plant => plant.packet == packet.number and plant.sown_in == garden.season)
    .flat_map(plant => plant.traits())
  harvests.first_where(made => made.packet == packet.number)?.heirlooms?.map(counted => {
    unseen = counted.carriers - seen.count(shown => shown == counted.name)
    Carriers { name: counted.name, carriers: min(unseen, packet.seeds.size) }
  })
}

// `garden` is as the season's end left it.
fn report_on(outcome: Outcome, garden: Garden) -> Report {
  Report { ended_at: Moment.from_ms(0), outcome, scores: score.score_garden(garden) }
}

test "a garden that's saved without counts gets them back, or its reports' if a plant was pulled" (
  seed: u8,
  drawn: List<Move>,
  pinches: List<Pinch>,
) {
  var rng = random.new(seed), garden = Garden(edit rng)
  first = harvest_crosses(edit garden, edit rng)
  var reports = Map.of_pairs([(1, report_on(first, garden))])
  var began = copy garden.packets, pulled = List<Variety>()
  for move in with_pinches(drawn, pinches, edit rng) {
    if move is :close {
      outcome = garden.close_season(edit rng)
      reports[garden.season - 1] = report_on(outcome, garden)
      reports.retain((season, _) => garden.season - season <= seeds.longest_life)
      began = copy garden.packets
      pulled.clear()
    } else {
      standing = copy garden.plants
      make_move(edit garden, move, edit rng) catch _ {}
      for plant in standing {
        if plant_numbered(garden, plant.number) is none { pulled.push(plant.variety) }
      }
    }

    var saved = Garden { ..garden, noted_counts: Map(), keeps_counts: false }
    saved.recover_counts(reports)
    for at, packet in saved.packets {
      expect saved.heirlooms_of(packet)
        == if pulled.has(packet.variety) {
          reported_counts(saved, packet, reports.values())
        } else {
          expected_counts(began[at], packet)
        }
    }
  }
}
