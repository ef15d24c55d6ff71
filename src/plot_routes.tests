import server/scenarios { Reply }
import ./players { found_circle, let_flower, pull, race, sign_up, sow, with_server }

with scenarios

test "sown seed leaves its packet, and comes up with traits to see" {
  with_server(() => {
    ann = sign_up("ann")
    circle = found_circle(ann)
    plot = sow(ann, circle, 2, 20)
    expect plot.int_at("plants.size") == 20 and plot.int_at("plants.0.traits.size") == 8
    expect plot.text_at("plants.19.traits.0") == "sea_blue"
    expect ann.get("{circle}/plot").body == plot.body
    expect ann.get("{circle}/packets").int_at("packets.1.seeds") == 80

    expect sow(ann, circle, 1, 5).text_at("error") == "no_room"
    expect sow(ann, circle, 5, 1).text_at("error") == "no_such_packet"
    expect sow(ann, circle, 1, 0).status() == 400
    expect sow(ann, circle, 1, 4).int_at("plants.23.plant") == 24
  })
}

test "a member pulls up only their own plants" {
  with_server(() => {
    (ann, bo) = (sign_up("ann"), sign_up("bo"))
    circle = found_circle(ann, neighbors: [bo])
    for member in [ann, bo] { _ = sow(member, circle, 1, 3) }
    expect pull(bo, circle, [4, 1]).text_at("error") == "no_such_plant"

    left = pull(bo, circle, [4, 6, 6])
    expect left.int_at("plants.size") == 1 and left.int_at("plants.0.plant") == 5
    expect ann.get("{circle}/plot").int_at("plants.size") == 3
  })
}

test "five members who sow at once don't get more seed than the packet has" (delays: [u8; 5]) {
  with_server(() => {
    members = List.filled_by(5, i => sign_up("member{i}"))
    circle = found_circle(members[0], neighbors: members[1..])
    statuses = race(delays, i => sow(members[i], circle, 1, 24)).map(reply => reply.status())
    expect statuses.sorted() == [200, 200, 200, 200, 409]
    for i, member in members {
      expect member.get("{circle}/plot").int_at("plants.size")
        == if statuses[i] == 200 { 24 } else { 0 }
    }

    expect members[0].get("{circle}/packets").int_at("packets.0.seeds") == 4
  })
}

test "whatever fails, a sowing that's retried takes its seed once" {
  with_server(() => {
    ann = sign_up("ann")
    circle = found_circle(ann)
    keyed = ann.with_header("idempotency-key", "k")
    first = simulate(() => sow(keyed, circle, 1, 10))
    if first.end is :status(200) { expect ann.get("{circle}/plot").body == first.body }

    expect sow(keyed, circle, 1, 10).status() == 200
    expect ann.get("{circle}/plot").int_at("plants.size") == 10
    expect ann.get("{circle}/packets").int_at("packets.0.seeds") == 90
    expect ann.get("{circle}/plot").int_at("may_borrow") == 38
  })
}

test "a net fits over eight plants in flower, and each choice replaces the last" {
  with_server(() => {
    ann = sign_up("ann")
    circle = found_circle(ann)
    expect sow(ann, circle, 1, 10).json_at("plants.0.flowering") == "false"

    nine = List.filled_by(9, i => i + 1)
    expect let_flower(ann, circle, nine, net: true).text_at("error") == "net_too_small"
    expect let_flower(ann, circle, [11], net: false).text_at("error") == "no_such_plant"
    expect let_flower(ann, circle, nine, net: false).json_at("plants.0.flowering") == "true"

    netted = let_flower(ann, circle, copy nine[1..], net: true)
    expect netted.json_at("net") == "true"
    expect netted.json_at("plants.0.flowering") == "false"
    expect netted.json_at("plants.1.flowering") == "true"
    expect let_flower(ann, circle, [], net: false).json_at("net") == "false"
  })
}

fn count_in_flower(plot: Reply) -> Int {
  expect plot.status() == 200
  List
    .filled_by(plot.int_at("plants.size"), i => plot.json_at("plants.{i}.flowering"))
    .count(flowering => flowering == "true")
}

test "a plant that's listed again counts once, but a list has 24 numbers at most" {
  with_server(() => {
    ann = sign_up("ann")
    circle = found_circle(ann)
    _ = sow(ann, circle, 1, 9)
    expect count_in_flower(let_flower(ann, circle, [1, 2, 3, 4, 5, 6, 7, 8, 8], net: true)) == 8
    expect count_in_flower(let_flower(ann, circle, List.filled(24, 1), net: true)) == 1

    too_long = List.filled(25, 1)
    for refused in [let_flower(ann, circle, too_long, net: true), pull(ann, circle, too_long)] {
      expect refused.status() == 400 and refused.text_at("error") == "bad_request"
    }

    expect ann.get("{circle}/plot").int_at("plants.size") == 9
  })
}

test "neighbors see what will flower, and when" {
  with_server(() => {
    (ann, bo) = (sign_up("ann"), sign_up("bo"))
    circle = found_circle(ann, neighbors: [bo])
    _ = sow(ann, circle, 3, 5)
    bloom = let_flower(ann, circle, [2], net: true).json_at("plants.1.bloom")
    expect bo.get(circle).json_at("flowering")
      == `[{"plot":1,"net":true,"variety":"nevoa","bloom":` + bloom + `,"plants":1}]`
  })
}
