// The carriers that the shelf gives a hand cross: scenes first, and then a model.
import random { Rng }
import server/scenarios { Reply, TestClient, kill, start }
import ./garden { Outcome }
import ./genes { Gene }
import ./hand_crosses { HandCross }
import ./moves { Move, Plot, grow, last_plants, make_move, mixed_in }
import ./players {
  cross, find_plant, found_circle, harvest_roxa, heirlooms_at, hold_back, let_flower, log_in,
  pass_week, pull_all, race, showing, sign_up, sow, with_server,
}

with scenarios

// The cross is packet 6 in these scenes. This finds it while no packet has left the shelf.
fn counts_on_shelf(member: TestClient, circle: Str) -> List<(Text, Int)> {
  heirlooms_at(member.get("{circle}/packets"), "packets.5")
}

// This finds it while season 1's is the latest report.
fn counts_in_report(member: TestClient, circle: Str) -> List<(Text, Int)> {
  heirlooms_at(member.get("{circle}/seasons"), "seasons.0.harvests.1")
}

test "a new cross has its report's counts on the shelf, and other packets have none" {
  with_server(() => {
    (ann, bo) = (sign_up("ann"), sign_up("bo"))
    circle = found_circle(ann, neighbors: [bo])
    harvest_roxa(ann, circle, plants: 4, net: false, crosses: [(1, 2)])
    shelf = ann.get("{circle}/packets")
    for i in 0..5 { expect shelf.json_at("packets.{i}.heirlooms") == "null" }
    expect shelf.int_at("packets.5.heirlooms.size") == 11
    expect shelf.json_at("packets.5.heirlooms")
      == ann.get("{circle}/seasons").json_at("seasons.0.harvests.1.heirlooms")
    expect bo.get("{circle}/packets").body == shelf.body
  })
}

test "everyone sees the counts of a packet that's held back, or whose keeper has left" {
  with_server(() => {
    (ann, bo) = (sign_up("ann"), sign_up("bo"))
    circle = found_circle(ann, neighbors: [bo])
    harvest_roxa(ann, circle, plants: 4, net: false, crosses: [(1, 2)])
    reported = counts_in_report(ann, circle)
    expect hold_back(ann, circle, 6).status() == 204
    expect counts_on_shelf(ann, circle) == reported and counts_on_shelf(bo, circle) == reported
    expect ann.delete("{circle}/members/me").status() == 204
    expect counts_on_shelf(bo, circle) == reported
  })
}

test "sown seed is out of the counts as the next season begins, and the report stays" {
  with_server(() => {
    (ann, bo) = (sign_up("ann"), sign_up("bo"))
    circle = found_circle(ann, neighbors: [bo])
    harvest_roxa(ann, circle, plants: 4, net: false, crosses: [(1, 2)])
    (report, reported) =
      (ann.get("{circle}/seasons").json_at("seasons.0"), counts_in_report(ann, circle))
    plots = [sow(ann, circle, 6, 2), sow(bo, circle, 6, 3)]
    pass_week()

    expect ann.get("{circle}/packets").int_at("packets.5.seeds") == 1
    left = counts_on_shelf(ann, circle)
    expect left.size == 11 and left.all(((_, carriers)) => 0 <= carriers <= 1)
    for at, (name, carriers) in reported {
      if ["blooms_earliest", "mild", "stout", "frost_hardy"].has(name) {
        expect left[at] == (name, carriers - plots.sum(plot => showing(plot, name)))
      }
    }

    expect ann.get("{circle}/seasons").json_at("seasons.1") == report
  })
}

test "seed that grows too old drops out of the counts" {
  with_server(() => {
    ann = sign_up("ann")
    circle = found_circle(ann)
    harvest_roxa(ann, circle, plants: 4, net: false, crosses: [(1, 2)])
    var counts = counts_in_report(ann, circle), seeds = 6
    pass_week()
    expect counts_on_shelf(ann, circle) == counts

    for _ in 4..=6 {
      pass_week()
      shelf = log_in("ann").get("{circle}/packets")  // A session lasts only 30 days.
      last = "packets.{shelf.int_at("packets.size") - 1}"
      if shelf.int_at("{last}.packet") != 6 { break }

      (counts_left, seeds_left) = (heirlooms_at(shelf, last), shelf.int_at("{last}.seeds"))
      expect counts_left.size == 11
      for at, (_, carriers) in counts_left {
        expect carriers <= seeds_left and 0 <= counts[at].1 - carriers <= seeds - seeds_left
      }

      (counts, seeds) = (counts_left, seeds_left)
    }

    expect seeds < 6  // Otherwise this scene has shown nothing.
  })
}

test "a cross with another variety has the counts of its mother's heirlooms" {
  with_server(() => {
    ann = sign_up("ann")
    circle = found_circle(ann)
    _ = sow(ann, circle, 1, 1)
    frisada = find_plant(sow(ann, circle, 2, 16), "frisada", first_day: 8)
    _ = let_flower(ann, circle, [1, frisada], net: false)
    _ = cross(ann, circle, [(1, frisada)])
    pass_week()

    (shelf, report) = (ann.get("{circle}/packets"), ann.get("{circle}/seasons"))
    expect shelf.int_at("packets.size") == 5
    counts = heirlooms_at(shelf, "packets.4")
    expect counts == heirlooms_at(report, "seasons.0.harvests.0")
    expect counts.map(count => count.0)
      == heirlooms_at(report, "seasons.0.varieties.0").map(count => count.0)
  })
}

// What a member who saw all these plots could work out, once their plants are sown from packet 6.
fn less_shown(counts: [(Text, Int)], plots: [Reply]) -> List<(Text, Int)> {
  seeds_left = 6 - plots.sum(plot => plot.int_at("plants.size"))
  counts.map(((name, carriers)) => {
    (name, min(carriers - plots.sum(plot => showing(plot, name)), seeds_left))
  })
}

test "sowing one seed at a time, and pulling it up, tells nothing of what it hides" {
  with_server(() => {
    (ann, bo) = (sign_up("ann"), sign_up("bo"))
    circle = found_circle(ann, neighbors: [bo])
    harvest_roxa(ann, circle, plants: 4, net: false, crosses: [(1, 2)])
    reported = counts_in_report(ann, circle)
    var plots = List<Reply>()
    for member in [bo, ann, bo, ann, ann, bo] {
      plots.push(sow(member, circle, 6, 1))
      expect counts_on_shelf(ann, circle) == less_shown(reported, plots)
      _ = pull_all(member, circle)
      expect counts_on_shelf(bo, circle) == less_shown(reported, plots)
    }

    expect counts_on_shelf(ann, circle).all(((_, carriers)) => carriers == 0)
  })
}

test "sowings that race each other all leave the counts, which outlast a restart" (
  delays: [u8; 2],
) {
  with_server(() => {
    (ann, bo) = (sign_up("ann"), sign_up("bo"))
    circle = found_circle(ann, neighbors: [bo])
    harvest_roxa(ann, circle, plants: 4, net: false, crosses: [(1, 2)])
    plots = race(delays, i => if i == 0 { sow(ann, circle, 6, 1) } else { sow(bo, circle, 6, 2) })
    kill()
    start([])
    expect counts_on_shelf(ann, circle) == less_shown(counts_in_report(ann, circle), plots)
  })
}

// The model: what the shelf should give a packet `now`, from the packet as the season began.
pub fn expected_counts(began: Packet, now: Packet) -> List<Carriers>? {
  if began.parents is none { return none }
  sown = began.seeds[..began.seeds.size - now.seeds.size]
  began.variety.heirlooms().map(heirloom => {
    carried = began.seeds.count(seed => seed.genome.carries(heirloom.kind))
    shown = sown.count(seed => Gene.all.any(gene => seed.genome.shows(gene) == heirloom.kind))
    Carriers { name: heirloom.kind, carriers: min(carried - shown, now.seeds.size) }
  })
}

// Plays a season whose only harvests are six hand crosses.
pub fn harvest_crosses(edit garden: Garden, edit rng: Rng) -> Outcome {
  for plot in 1..=3 {
    grow(edit garden, plot, rng.between(1, 4), 2)
    [a, b] = last_plants(garden, plot, 2) else panic("two plants came up")
    garden.choose_crosses(plot, [(a, b), (b, a)].map(((mother, father)) => HandCross {
      mother,
      father,
    }))
  }

  garden.close_season(edit rng)
}

// Drawn moves seldom sow so few seeds that a cross has them, so a pinch sows three at most.
type FewSeeds = Int where 1 <= it <= 3
pub data Pinch { plot: Plot, place: u8, count: FewSeeds }

pub fn with_pinches(drawn: [Move], pinches: [Pinch], edit rng: Rng) -> List<Move> {
  mixed_in(drawn, pinches.map(pinch => [Move.sow(pinch.plot, pinch.place, pinch.count)]), edit rng)
}

test "in any run of moves, the shelf has the season's first counts, less what has been seen" (
  seed: u8,
  drawn: List<Move>,
  pinches: List<Pinch>,
) {
  var rng = random.new(seed), garden = Garden(edit rng)
  _ = harvest_crosses(edit garden, edit rng)
  var began = copy garden.packets
  for move in with_pinches(drawn, pinches, edit rng) {
    make_move(edit garden, move, edit rng) catch _ {}
    if move is :close { began = copy garden.packets }
    for at, packet in garden.packets {
      expect garden.heirlooms_of(packet) == expected_counts(began[at], packet)
    }
  }
}
