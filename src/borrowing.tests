// The limits on sowing seed that isn't the plot's own.
import server/scenarios { Reply, TestClient, kill, start }
import ./players {
  found_circle, harvest_roxa, hold_back, invite, offer, pass_week, pull, pull_all, race, sign_up,
  sow, with_server,
}

with scenarios

test "a member who sows and pulls up over and over can't end the game" {
  with_server(() => {
    (ann, bo) = (sign_up("ann"), sign_up("bo"))
    circle = found_circle(ann, neighbors: [bo])
    for packet in 1..=4 {
      for count in [24, 24, 24, 24, 4] {
        _ = sow(bo, circle, packet, count)
        _ = pull_all(bo, circle)
      }
    }

    shelf = ann.get("{circle}/packets")
    expect [0, 1, 2, 3].map(at => shelf.int_at("packets.{at}.seeds")) == [52, 100, 100, 100]
    pass_week()
    expect ann.get(circle).json_at("season_ends_at") != "null"
  })
}

fn may_borrow(member: TestClient, circle: Str) -> Int {
  member.get("{circle}/plot").int_at("may_borrow")
}

fn is_refused(reply: Reply, code: Str) -> Bool {
  reply.status() == 409 and reply.text_at("error") == code
}

// Returns the plot's `may_borrow`, which pulling up mustn't change.
fn sow_and_pull(member: TestClient, circle: Str, packet: Int, count: Int) -> Int {
  left = sow(member, circle, packet, count).int_at("may_borrow")
  expect pull_all(member, circle).int_at("may_borrow") == left
  left
}

test "each plot may borrow 48 seeds a season, from all packets together" {
  with_server(() => {
    (ann, bo) = (sign_up("ann"), sign_up("bo"))
    circle = found_circle(ann, neighbors: [bo])
    expect may_borrow(bo, circle) == 48
    expect sow_and_pull(bo, circle, 1, 24) == 24
    expect sow_and_pull(bo, circle, 2, 24) == 0
    expect is_refused(sow(bo, circle, 3, 1), "borrow_limit")
    expect bo.get("{circle}/packets").int_at("packets.2.seeds") == 100
    expect may_borrow(ann, circle) == 48

    pass_week()
    expect may_borrow(ann, circle) == 48 and may_borrow(bo, circle) == 48
  })
}

test "a full plot is refused before a spent allowance, and neither refusal counts" {
  with_server(() => {
    (ann, bo) = (sign_up("ann"), sign_up("bo"))
    circle = found_circle(ann, neighbors: [bo])
    _ = sow_and_pull(bo, circle, 1, 24)
    expect sow(bo, circle, 1, 20).int_at("may_borrow") == 4
    expect is_refused(sow(bo, circle, 1, 5), "no_room")
    expect pull(bo, circle, [25]).status() == 200
    expect is_refused(sow(bo, circle, 1, 5), "borrow_limit")
    expect sow(bo, circle, 1, 4).int_at("may_borrow") == 0
  })
}

test "sowings at the same moment share one allowance" (delays: [u8; 3]) {
  with_server(() => {
    ann = sign_up("ann")
    circle = found_circle(ann)
    for count in [24, 12] { _ = sow_and_pull(ann, circle, 4, count) }
    replies = race(delays, i => sow(ann, circle, i + 1, 5))
    expect replies.count(reply => reply.status() == 200) == 2
    expect replies.count(reply => is_refused(reply, "borrow_limit")) == 1
    expect may_borrow(ann, circle) == 2
  })
}

test "a neighbor who is first to a new harvest leaves its keeper seed to sow" {
  with_server(() => {
    (ann, bo) = (sign_up("ann"), sign_up("bo"))
    circle = found_circle(ann, neighbors: [bo])
    harvest_roxa(ann, circle, plants: 8, net: true)
    _ = sow(bo, circle, 5, 24)
    expect sow(ann, circle, 5, 12).status() == 200
  })
}

fn seeds_and_to_lend(member: TestClient, circle: Str, packet: Int) -> (Int, Int) {
  shelf = member.get("{circle}/packets")
  expect shelf.int_at("packets.{packet - 1}.packet") == packet
  (shelf.int_at("packets.{packet - 1}.seeds"), shelf.int_at("packets.{packet - 1}.to_lend"))
}

test "a founding packet has no keeper's share" {
  with_server(() => {
    (ann, bo, cy) = (sign_up("ann"), sign_up("bo"), sign_up("cy"))
    circle = found_circle(ann, neighbors: [bo, cy])
    for member in [bo, cy] {
      for left in [24, 0] { expect sow_and_pull(member, circle, 1, 24) == left }
    }

    expect seeds_and_to_lend(ann, circle, 1) == (4, 4)
  })
}

test "borrowers share half of a fresh harvest, and its keeper has the rest" {
  with_server(() => {
    (ann, bo, cy) = (sign_up("ann"), sign_up("bo"), sign_up("cy"))
    circle = found_circle(ann, neighbors: [bo, cy])
    harvest_roxa(ann, circle, plants: 8, net: true)
    for member in [ann, bo, cy] { expect seeds_and_to_lend(member, circle, 5) == (24, 12) }
    expect is_refused(sow(bo, circle, 5, 13), "keepers_share")
    expect sow(bo, circle, 5, 7).int_at("may_borrow") == 41
    expect sow(cy, circle, 5, 5).int_at("may_borrow") == 43

    expect seeds_and_to_lend(ann, circle, 5) == (12, 0)
    for member in [bo, cy] {
      expect is_refused(sow(member, circle, 5, 1), "keepers_share")
    }

    expect sow(ann, circle, 5, 12).int_at("may_borrow") == 48
  })
}

test "after its first season, all of a harvest can be borrowed" {
  with_server(() => {
    (ann, bo) = (sign_up("ann"), sign_up("bo"))
    circle = found_circle(ann, neighbors: [bo])
    harvest_roxa(ann, circle, plants: 8, net: true)
    pass_week()
    expect seeds_and_to_lend(bo, circle, 5) == (24, 24)
    expect sow(bo, circle, 5, 24).status() == 200
  })
}

test "the half is of the harvest, whatever its keeper holds back or sows" {
  with_server(() => {
    (ann, bo) = (sign_up("ann"), sign_up("bo"))
    circle = found_circle(ann, neighbors: [bo])
    harvest_roxa(ann, circle, plants: 3, net: true)
    expect seeds_and_to_lend(bo, circle, 5) == (9, 4)
    _ = sow(bo, circle, 5, 1)
    expect seeds_and_to_lend(bo, circle, 5) == (8, 3)

    _ = hold_back(ann, circle, 5)
    for member in [ann, bo] { expect seeds_and_to_lend(member, circle, 5) == (8, 0) }
    _ = offer(ann, circle, 5)
    expect seeds_and_to_lend(bo, circle, 5) == (8, 3)

    _ = sow(ann, circle, 5, 4)
    expect seeds_and_to_lend(bo, circle, 5) == (4, 3)
    _ = sow(ann, circle, 5, 2)
    expect seeds_and_to_lend(bo, circle, 5) == (2, 2)
    expect is_refused(sow(bo, circle, 5, 3), "too_few_seeds")
    expect sow(bo, circle, 5, 2).status() == 200
  })
}

test "the allowance and the share stay with the plot, through a restart and a new member" {
  with_server(() => {
    (ann, bo) = (sign_up("ann"), sign_up("bo"))
    circle = found_circle(ann, neighbors: [bo])
    harvest_roxa(bo, circle, plants: 8, net: true)
    for left in [24, 0] { expect sow_and_pull(bo, circle, 2, 24) == left }
    expect bo.delete("{circle}/members/me").status() == 204
    expect seeds_and_to_lend(ann, circle, 5) == (24, 12)

    kill()
    start([])
    di = sign_up("di")
    invite(ann, circle, di)
    expect di.get("{circle}/plot").int_at("plot") == 2 and may_borrow(di, circle) == 0
    expect sow(di, circle, 5, 24).int_at("may_borrow") == 0
  })
}

test "of two who ask for the half at once, one gets it, and a repeat is free" (delays: [u8; 2]) {
  with_server(() => {
    (ann, bo, cy) = (sign_up("ann"), sign_up("bo"), sign_up("cy"))
    circle = found_circle(ann, neighbors: [bo, cy])
    harvest_roxa(ann, circle, plants: 8, net: true)
    keyed = [bo, cy].map(member => member.with_header("idempotency-key", "k"))
    replies = race(delays, i => sow(keyed[i], circle, 5, 12))
    (winner, loser) = if replies[0].status() == 200 { (0, 1) } else { (1, 0) }
    expect is_refused(replies[loser], "keepers_share") and may_borrow(keyed[loser], circle) == 48

    expect sow(keyed[winner], circle, 5, 12).body == replies[winner].body
    plot = keyed[winner].get("{circle}/plot")
    expect plot.int_at("plants.size") == 12 and plot.int_at("may_borrow") == 36
    expect seeds_and_to_lend(ann, circle, 5) == (12, 0)
  })
}
