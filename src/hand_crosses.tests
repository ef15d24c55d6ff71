// Crossing chosen plants by hand: scenes first, and then a model.
import server/scenarios { Reply, TestClient }
import ./garden { Garden }
import ./moves { Move, Plot, crosses_at, grow, make_move, packet_numbered, plant_numbered }
import ./players {
  cross, find_plant, found_circle, hold_back, let_flower, offer, pass_week, pull, pull_all, race,
  sign_up, sow, with_server,
}

with scenarios

fn crosses_in(plot: Reply) -> List<(Int, Int)> {
  List.filled_by(plot.int_at("crosses.size"), i => {
    (plot.int_at("crosses.{i}.mother"), plot.int_at("crosses.{i}.father"))
  })
}

test "each list of crosses replaces the last, and the plot shows them by mother" {
  with_server(() => {
    (ann, bo) = (sign_up("ann"), sign_up("bo"))
    circle = found_circle(ann, neighbors: [bo])
    expect sow(ann, circle, 1, 4).json_at("crosses") == "[]"
    _ = let_flower(ann, circle, [1, 2, 3, 4], net: false)
    expect cross(ann, circle, [(1, 2)]).json_at("crosses") == `[{"mother":1,"father":2}]`

    // A father may serve several mothers, and be a mother himself.
    plot = cross(ann, circle, [(4, 3), (2, 3), (3, 4)])
    expect crosses_in(plot) == [(2, 3), (3, 4), (4, 3)]
    expect ann.get("{circle}/plot").body == plot.body

    expect crosses_in(cross(bo, circle, [])).is_empty()
    expect ann.get("{circle}/plot").body == plot.body
    expect crosses_in(cross(ann, circle, [])).is_empty()
  })
}

test "a list gets the first refusal that any of its crosses earns, and changes nothing" {
  with_server(() => {
    (ann, bo) = (sign_up("ann"), sign_up("bo"))
    circle = found_circle(ann, neighbors: [bo])
    earliest = find_plant(sow(ann, circle, 1, 20), "roxa", first_day: 1)
    (dourada, resting, bos) = (21, 22, 23)
    _ = sow(ann, circle, 4, 2)
    _ = sow(bo, circle, 1, 1)
    _ = let_flower(ann, circle, List.filled_by(21, i => i + 1), net: false)
    _ = let_flower(bo, circle, [bos], net: false)
    plot = cross(ann, circle, [(1, 2)])
    expect crosses_in(plot) == [(1, 2)]

    refusals: List<(List<(Int, Int)>, Int, Text)> = [
      ([(1, 2), (2, 3), (3, 4), (4, 5)], 400, "bad_request"),
      ([(1, 2), (1, 3)], 400, "bad_request"),
      ([(1, 2), (1, 2)], 400, "bad_request"),
      ([(1, 1)], 400, "bad_request"),
      ([(1, bos), (2, 2)], 400, "bad_request"),
      ([(1, bos)], 404, "no_such_plant"),
      ([(bos, 1)], 404, "no_such_plant"),
      ([(1, resting), (2, 99)], 404, "no_such_plant"),
      ([(earliest, dourada), (1, bos)], 404, "no_such_plant"),
      ([(1, resting)], 409, "not_flowering"),
      ([(resting, 1)], 409, "not_flowering"),
      ([(earliest, dourada), (1, resting)], 409, "not_flowering"),
      ([(earliest, dourada)], 409, "no_overlap"),
      ([(3, 4), (dourada, earliest)], 409, "no_overlap"),
    ]

    for (pairs, status, code) in refusals {
      reply = cross(ann, circle, pairs)
      expect reply.status() == status and reply.text_at("error") == code
      expect ann.get("{circle}/plot").body == plot.body
    }
  })
}

test "a cross is dropped with either parent, and doesn't come back" {
  with_server(() => {
    ann = sign_up("ann")
    circle = found_circle(ann)
    six: List<Int> = [1, 2, 3, 4, 5, 6]
    _ = sow(ann, circle, 1, 6)
    _ = let_flower(ann, circle, six, net: false)
    _ = cross(ann, circle, [(1, 2), (3, 2), (5, 6)])
    expect crosses_in(let_flower(ann, circle, six, net: true)) == [(1, 2), (3, 2), (5, 6)]
    expect crosses_in(pull(ann, circle, [2])) == [(5, 6)]
    expect crosses_in(let_flower(ann, circle, [1, 3, 4, 5], net: false)).is_empty()
    expect crosses_in(let_flower(ann, circle, [1, 3, 4, 5, 6], net: false)).is_empty()

    pass_week()
    report = ann.get("{circle}/seasons")
    expect report.int_at("seasons.0.harvests.size") == 1
    expect report.int_at("seasons.0.harvests.0.seeds") == 20
  })
}

test "a mother who is left out or pulled up takes only her own cross with her" {
  with_server(() => {
    ann = sign_up("ann")
    circle = found_circle(ann)
    _ = sow(ann, circle, 1, 4)
    _ = let_flower(ann, circle, [1, 2, 3, 4], net: false)
    _ = cross(ann, circle, [(1, 4), (2, 4), (3, 4)])
    expect crosses_in(let_flower(ann, circle, [2, 3, 4], net: false)) == [(2, 4), (3, 4)]
    expect crosses_in(let_flower(ann, circle, [1, 2, 3, 4], net: false)) == [(2, 4), (3, 4)]
    expect crosses_in(pull(ann, circle, [3])) == [(2, 4)]

    // Moves that are refused drop nothing.
    expect pull(ann, circle, [4, 3]).status() == 404
    expect let_flower(ann, circle, [1, 3], net: false).status() == 404
    expect crosses_in(ann.get("{circle}/plot")) == [(2, 4)]
  })
}

test "a cross that races the pulling up of its father is refused or dropped" (delays: [u8; 3]) {
  with_server(() => {
    (ann, bo) = (sign_up("ann"), sign_up("bo"))
    circle = found_circle(ann, neighbors: [bo])
    for member in [ann, bo] { _ = sow(member, circle, 1, 2) }
    _ = let_flower(ann, circle, [1, 2], net: false)
    _ = let_flower(bo, circle, [3, 4], net: false)
    replies = race(delays, i => match i {
      0 => cross(ann, circle, [(1, 2)])
      1 => pull(ann, circle, [2])
      else => cross(bo, circle, [(3, 4)])
    })

    if replies[0].status() == 200 {
      expect crosses_in(replies[0]) == [(1, 2)]
    } else {
      expect replies[0].text_at("error") == "no_such_plant"
    }

    expect crosses_in(replies[1]).is_empty()
    expect ann.get("{circle}/plot").body == replies[1].body
    expect crosses_in(bo.get("{circle}/plot")) == [(3, 4)]
  })
}

test "neighbors don't see a bagged plant in flower, but it counts toward a net's eight" {
  with_server(() => {
    (ann, bo) = (sign_up("ann"), sign_up("bo"))
    circle = found_circle(ann, neighbors: [bo])
    _ = sow(ann, circle, 1, 9)
    _ = let_flower(ann, circle, [1, 2], net: false)
    _ = cross(ann, circle, [(1, 2)])
    seen = bo.get(circle)
    expect seen.int_at("flowering.size") == 1 and seen.int_at("flowering.0.plants") == 1

    nine = List.filled_by(9, i => i + 1)
    expect let_flower(ann, circle, nine, net: true).text_at("error") == "net_too_small"
  })
}

// Returns the packet, plot, seeds and mothers of each harvest in the latest report.
fn harvests(member: TestClient, circle: Str) -> List<(Int, Int, Int, Int)> {
  report = member.get("{circle}/seasons")
  List.filled_by(report.int_at("seasons.0.harvests.size"), i => {
    at = "seasons.0.harvests.{i}"
    (
      report.int_at("{at}.packet"),
      report.int_at("{at}.plot"),
      report.int_at("{at}.seeds"),
      report.int_at("{at}.mothers"),
    )
  })
}

// Checks the label at `path` against the plot, whose plants have to be numbered from 1.
fn expect_parents(reply: Reply, path: Str, plot: Reply, mother: Int, father: Int) {
  for (role, number) in [("mother", mother), ("father", father)] {
    for field in ["plant", "variety", "packet", "traits"] {
      expect reply.json_at("{path}.{role}.{field}") == plot.json_at("plants.{number - 1}.{field}")
    }
  }
}

// Checks that the latest report's harvest at `at` counts Roxa's heirlooms, in their order.
fn expect_roxa_heirlooms(report: Reply, at: Int) {
  (counted, roxas) = ("seasons.0.harvests.{at}.heirlooms", "seasons.0.varieties.0.heirlooms")
  expect report.int_at("{counted}.size") == 11
  for i in 0..11 {
    expect report.text_at("{counted}.{i}.name") == report.text_at("{roxas}.{i}.name")
    expect 0 <= report.int_at("{counted}.{i}.carriers") <= 6
  }
}

test "a bagged plant sets six seeds in a labeled packet, with or without a net" {
  net = each(false, true)
  with_server(() => {
    ann = sign_up("ann")
    circle = found_circle(ann)
    _ = sow(ann, circle, 1, 4)
    _ = let_flower(ann, circle, [1, 2, 3, 4], net)
    plot = cross(ann, circle, [(1, 2)])
    pass_week()
    expect harvests(ann, circle) == [(5, 1, if net { 9 } else { 12 }, 3), (6, 1, 6, 1)]

    shelf = ann.get("{circle}/packets")
    expect shelf.json_at("packets.4.parents") == "null"
    expect_parents(shelf, "packets.5.parents", plot, mother: 1, father: 2)

    report = ann.get("{circle}/seasons")
    expect report.json_at("seasons.0.harvests.0.parents") == "null"
    expect report.json_at("seasons.0.harvests.0.heirlooms") == "null"
    expect_parents(report, "seasons.0.harvests.1.parents", plot, mother: 1, father: 2)
    expect report.int_at("seasons.0.harvests.1.fathered_by_other_varieties") == 0
    expect_roxa_heirlooms(report, 1)
  })
}

test "crosses' packets come after the ordinary ones, by plot and then by mother" {
  with_server(() => {
    (ann, bo) = (sign_up("ann"), sign_up("bo"))
    circle = found_circle(ann, neighbors: [bo])
    for member in [bo, ann] { _ = sow(member, circle, 1, 3) }
    _ = let_flower(bo, circle, [1, 2, 3], net: true)
    _ = let_flower(ann, circle, [4, 5, 6], net: true)
    _ = cross(bo, circle, [(1, 2)])
    _ = cross(ann, circle, [(6, 4), (5, 4)])
    pass_week()
    expect harvests(ann, circle) == [(5, 2, 6, 2), (6, 1, 6, 1), (7, 1, 6, 1), (8, 2, 6, 1)]

    shelf = ann.get("{circle}/packets")
    expect [5, 6, 7].map(at => shelf.int_at("packets.{at}.parents.mother.plant")) == [5, 6, 1]
  })
}

test "two plants that are crossed both ways neither take nor give a neighbor pollen" {
  with_server(() => {
    (ann, bo) = (sign_up("ann"), sign_up("bo"))
    circle = found_circle(ann, neighbors: [bo])
    for member in [ann, bo] { _ = sow(member, circle, 1, 2) }
    _ = let_flower(ann, circle, [1, 2], net: false)
    plot = cross(ann, circle, [(2, 1), (1, 2)])
    expect crosses_in(plot) == [(1, 2), (2, 1)]
    _ = let_flower(bo, circle, [3, 4], net: false)
    seen = ann.get(circle)
    stands = List.filled_by(seen.int_at("flowering.size"), i => "flowering.{i}")
    expect stands.all(stand => seen.int_at("{stand}.plot") == 2)
    expect stands.sum(stand => seen.int_at("{stand}.plants")) == 2

    pass_week()
    expect harvests(ann, circle) == [(5, 2, 8, 2), (6, 1, 6, 1), (7, 1, 6, 1)]
    (shelf, report) = (ann.get("{circle}/packets"), ann.get("{circle}/seasons"))
    expect_parents(shelf, "packets.5.parents", plot, mother: 1, father: 2)
    expect_parents(shelf, "packets.6.parents", plot, mother: 2, father: 1)
    for i in 0..3 {
      expect report.int_at("seasons.0.harvests.{i}.fathered_by_other_plots") == 0
    }
  })
}

test "a cross with another variety is filed under its mother's, and every seed shows its father" {
  with_server(() => {
    ann = sign_up("ann")
    circle = found_circle(ann)
    _ = sow(ann, circle, 1, 8)
    frisada = find_plant(sow(ann, circle, 2, 16), "frisada", first_day: 8)
    _ = let_flower(ann, circle, [1, 2, 3, 4, 5, 6, 7, 8, frisada], net: false)
    plot = cross(ann, circle, [(1, frisada)])
    pass_week()

    report = ann.get("{circle}/seasons")
    expect report.int_at("seasons.0.harvests.2.packet") == 7
    expect report.text_at("seasons.0.harvests.2.variety") == "roxa"
    expect report.int_at("seasons.0.harvests.2.fathered_by_other_varieties") == 6
    expect_roxa_heirlooms(report, 2)
    expect_parents(ann.get("{circle}/packets"), "packets.6.parents", plot, 1, father: frisada)

    _ = pull_all(ann, circle)
    children = sow(ann, circle, 7, 6)
    for i in 0..6 {
      expect children.json_at("plants.{i}.traits").starts_with(`["purple","frilled","pointed",`)
    }
  })
}

test "a cross ends with its season, and its packet is lent like any other harvest" {
  with_server(() => {
    (ann, bo) = (sign_up("ann"), sign_up("bo"))
    circle = found_circle(ann, neighbors: [bo])
    _ = sow(ann, circle, 1, 2)
    _ = let_flower(ann, circle, [1, 2], net: false)
    plot = cross(ann, circle, [(1, 2)])
    pass_week()
    expect harvests(ann, circle) == [(5, 1, 6, 1)]  // Plant 2's only partner was bagged.
    expect crosses_in(ann.get("{circle}/plot")).is_empty()

    shelf = bo.get("{circle}/packets")
    expect shelf.body == ann.get("{circle}/packets").body
    expect_parents(shelf, "packets.4.parents", plot, mother: 1, father: 2)
    expect shelf.int_at("packets.4.to_lend") == 3

    _ = hold_back(ann, circle, 5)
    expect sow(bo, circle, 5, 1).text_at("error") == "held_back"
    _ = offer(ann, circle, 5)
    expect sow(bo, circle, 5, 4).text_at("error") == "keepers_share"
    expect sow(bo, circle, 5, 3).int_at("may_borrow") == 45
    expect sow(ann, circle, 5, 3).status() == 200

    // The report keeps the pedigree after the packet is gone.
    harvest = ann.get("{circle}/seasons").json_at("seasons.0.harvests.0")
    pass_week()
    expect ann.get("{circle}/packets").int_at("packets.size") == 4
    reports = bo.get("{circle}/seasons")
    expect reports.json_at("seasons.1.harvests.0") == harvest
    expect_parents(reports, "seasons.1.harvests.0.parents", plot, mother: 1, father: 2)
  })
}

// The model keeps its own list of the crosses that stand, and reads the genes by itself.

fn could_come_from(seed: Seed, mother: Plant, father: Plant) -> Bool {
  [0, 1, 2, 3, 4, 5, 6, 7].all(at => {
    [mother.genome.from_mother[at], mother.genome.from_father[at]].has(seed.genome.from_mother[at])
      and [father.genome.from_mother[at], father.genome.from_father[at]].has(
        seed.genome.from_father[at]
      )
  })
}

// The code that a list of crosses should be refused with, if any.
fn crossing_refusal(garden: Garden, plot: Plot, crosses: [HandCross]) -> Text? {
  parents = crosses.flat_map(cross => [cross.mother, cross.father])
  if parents.any(number => plant_numbered(garden, number)?.plot != plot) { return "no_such_plant" }
  if parents.any(number => plant_numbered(garden, number)?.is_flowering != true) {
    return "not_flowering"
  }

  opens = parents
    .filter_map(number => plant_numbered(garden, number))
    .map(plant => plant.bloom().first_day)
  if opens.chunks(2).any(pair => (pair[0] - pair[1]).abs() >= 10) { return "no_overlap" }
  none
}

// Ends the season, and checks its harvests against the crosses that should stand, in their order.
fn expect_harvest(edit garden: Garden, crosses: [HandCross], edit rng: Rng) {
  before = copy garden
  harvests = garden.close_season(edit rng).harvests
  ordinary = harvests.size - crosses.size

  in_the_open = before.plants.filter(
    plant => plant.is_flowering and crosses.all(cross => cross.mother != plant.number)
  )
  for made in harvests[..ordinary] {
    expect made.parents is none and made.heirlooms is none
    mothers = in_the_open.filter(plant => made.plot == plant.plot and made.variety == plant.variety)
    expect packet_numbered(garden, made.packet).seeds.all(seed => {
      mothers.any(mother => in_the_open.any(father => could_come_from(seed, mother, father)))
    })
  }

  for at, cross in crosses {
    (made, packet) =
      (harvests[ordinary + at], packet_numbered(garden, harvests[ordinary + at].packet))
    mother = plant_numbered(before, cross.mother) else panic("the mother is there")
    father = plant_numbered(before, cross.father) else panic("the father is there")
    expect made.parents == packet.parents
    expect made.parents?.mother.plant == cross.mother and made.parents?.father.plant == cross.father
    expect packet.keeper == mother.plot and packet.variety == mother.variety
    expect packet.seeds.size == 6
      and packet.seeds.all(seed => could_come_from(seed, mother, father))
    expect made.heirlooms?.map(counted => (counted.name, Int(counted.carriers)))
      == mother.variety.heirlooms().map(heirloom => {
        (heirloom.kind, Int(packet.seeds.count(seed => seed.genome.carries(heirloom.kind))))
      })
  }
}

test "in any run of moves, crosses stand while both parents flower, and fill their packets" (
  seed: u8,
  drawn: List<Move>,
) {
  var rng = random.new(seed)
  var garden = Garden(edit rng)
  var standing: [List<HandCross>; 3] = [[], [], []]
  for plot in [3, 1, 2] {
    for _ in 0..2 { grow(edit garden, plot, rng.between(1, 4), 3) }
  }

  for move in drawn + [:close] {
    match move {
      :cross(plot, places) => {
        asked = crosses_at(garden, plot, places)
        expected = crossing_refusal(garden, plot, asked)
        var refused: Text? = none
        garden.choose_crosses(plot, asked) catch refusal { refused = "{refusal}" }
        expect refused == expected
        if expected is none { standing[plot - 1] = asked.sorted_by(cross => cross.mother) }
      }
      :close => expect_harvest(edit garden, standing[0] + standing[1] + standing[2], edit rng)
      else => make_move(edit garden, move, edit rng) catch _ {}
    }

    for plot in 1..=3 {
      standing[plot - 1].retain(cross => {
        [cross.mother, cross.father].all(
          number => plant_numbered(garden, number)?.is_flowering == true
        )
      })

      expect garden.crosses_in(plot) == standing[plot - 1]
    }
  }
}
