// The limits on sowing seed that isn't the plot's own: scenes first, and then a model.
import random
import server/scenarios { Reply, TestClient, kill, start }
import ./harvest { Harvest }
import ./moves { Move, Plot, grow, make_move, mixed_in }
import ./plants { PlantCount }
import ./players {
  found_circle, harvest_roxa, hold_back, invite, offer, pass_week, pull, pull_all, race, sign_up,
  sow, with_server,
}

with scenarios

test "a member who sows and pulls up over and over can't end the game" {
  with_server(() => {
    (ann, bo) = (sign_up("ann"), sign_up("bo"))
    circle = found_circle(ann, neighbors: [bo])
    for packet in 1..=4 {
      for count in [24, 24, 24, 24, 4] {
        _ = sow(bo, circle, packet, count)
        _ = pull_all(bo, circle)
      }
    }

    shelf = ann.get("{circle}/packets")
    expect [0, 1, 2, 3].map(at => shelf.int_at("packets.{at}.seeds")) == [52, 100, 100, 100]
    pass_week()
    expect ann.get(circle).json_at("season_ends_at") != "null"
  })
}

fn may_borrow(member: TestClient, circle: Str) -> Int {
  member.get("{circle}/plot").int_at("may_borrow")
}

fn is_refused(reply: Reply, code: Str) -> Bool {
  reply.status() == 409 and reply.text_at("error") == code
}

// Returns the plot's `may_borrow`, which pulling up mustn't change.
fn sow_and_pull(member: TestClient, circle: Str, packet: Int, count: Int) -> Int {
  left = sow(member, circle, packet, count).int_at("may_borrow")
  expect pull_all(member, circle).int_at("may_borrow") == left
  left
}

test "each plot may borrow 48 seeds a season, from all packets together" {
  with_server(() => {
    (ann, bo) = (sign_up("ann"), sign_up("bo"))
    circle = found_circle(ann, neighbors: [bo])
    expect may_borrow(bo, circle) == 48
    expect sow_and_pull(bo, circle, 1, 24) == 24
    expect sow_and_pull(bo, circle, 2, 24) == 0
    expect is_refused(sow(bo, circle, 3, 1), "borrow_limit")
    expect bo.get("{circle}/packets").int_at("packets.2.seeds") == 100
    expect may_borrow(ann, circle) == 48

    pass_week()
    expect may_borrow(ann, circle) == 48 and may_borrow(bo, circle) == 48
  })
}

test "a full plot is refused before a spent allowance, and neither refusal counts" {
  with_server(() => {
    (ann, bo) = (sign_up("ann"), sign_up("bo"))
    circle = found_circle(ann, neighbors: [bo])
    _ = sow_and_pull(bo, circle, 1, 24)
    expect sow(bo, circle, 1, 20).int_at("may_borrow") == 4
    expect is_refused(sow(bo, circle, 1, 5), "no_room")
    expect pull(bo, circle, [25]).status() == 200
    expect is_refused(sow(bo, circle, 1, 5), "borrow_limit")
    expect sow(bo, circle, 1, 4).int_at("may_borrow") == 0
  })
}

test "sowings at the same moment share one allowance" (delays: [u8; 3]) {
  with_server(() => {
    ann = sign_up("ann")
    circle = found_circle(ann)
    for count in [24, 12] { _ = sow_and_pull(ann, circle, 4, count) }
    replies = race(delays, i => sow(ann, circle, i + 1, 5))
    expect replies.count(reply => reply.status() == 200) == 2
    expect replies.count(reply => is_refused(reply, "borrow_limit")) == 1
    expect may_borrow(ann, circle) == 2
  })
}

test "a neighbor who is first to a new harvest leaves its keeper seed to sow" {
  with_server(() => {
    (ann, bo) = (sign_up("ann"), sign_up("bo"))
    circle = found_circle(ann, neighbors: [bo])
    harvest_roxa(ann, circle, plants: 8, net: true)
    expect seeds_and_to_lend(ann, circle, 5) == (24, 12)
    _ = sow(bo, circle, 5, 24)
    expect sow(ann, circle, 5, 12).status() == 200
  })
}

fn seeds_and_to_lend(member: TestClient, circle: Str, packet: Int) -> (Int, Int) {
  shelf = member.get("{circle}/packets")
  expect shelf.int_at("packets.{packet - 1}.packet") == packet
  (shelf.int_at("packets.{packet - 1}.seeds"), shelf.int_at("packets.{packet - 1}.to_lend"))
}

test "a founding packet has no keeper's share" {
  with_server(() => {
    (ann, bo, cy) = (sign_up("ann"), sign_up("bo"), sign_up("cy"))
    circle = found_circle(ann, neighbors: [bo, cy])
    for member in [bo, cy] {
      for left in [24, 0] { expect sow_and_pull(member, circle, 1, 24) == left }
    }

    expect seeds_and_to_lend(ann, circle, 1) == (4, 4)
  })
}

test "borrowers share half of a fresh harvest, and its keeper has the rest" {
  with_server(() => {
    (ann, bo, cy) = (sign_up("ann"), sign_up("bo"), sign_up("cy"))
    circle = found_circle(ann, neighbors: [bo, cy])
    harvest_roxa(ann, circle, plants: 8, net: true)
    for member in [ann, bo, cy] { expect seeds_and_to_lend(member, circle, 5) == (24, 12) }
    expect is_refused(sow(bo, circle, 5, 13), "keepers_share")
    expect sow(bo, circle, 5, 7).int_at("may_borrow") == 41
    expect sow(cy, circle, 5, 5).int_at("may_borrow") == 43

    expect seeds_and_to_lend(ann, circle, 5) == (12, 0)
    for member in [bo, cy] {
      expect is_refused(sow(member, circle, 5, 1), "keepers_share")
    }

    expect sow(ann, circle, 5, 12).int_at("may_borrow") == 48
  })
}

test "after its first season, all of a harvest can be borrowed" {
  with_server(() => {
    (ann, bo) = (sign_up("ann"), sign_up("bo"))
    circle = found_circle(ann, neighbors: [bo])
    harvest_roxa(ann, circle, plants: 8, net: true)
    expect seeds_and_to_lend(bo, circle, 5) == (24, 12)
    pass_week()
    expect seeds_and_to_lend(bo, circle, 5) == (24, 24)
    expect sow(bo, circle, 5, 24).status() == 200
  })
}

test "the half is of the harvest, whatever its keeper holds back or sows" {
  with_server(() => {
    (ann, bo) = (sign_up("ann"), sign_up("bo"))
    circle = found_circle(ann, neighbors: [bo])
    harvest_roxa(ann, circle, plants: 3, net: true)
    expect seeds_and_to_lend(bo, circle, 5) == (9, 4)
    _ = sow(bo, circle, 5, 1)
    expect seeds_and_to_lend(bo, circle, 5) == (8, 3)

    _ = hold_back(ann, circle, 5)
    for member in [ann, bo] { expect seeds_and_to_lend(member, circle, 5) == (8, 0) }
    _ = offer(ann, circle, 5)
    expect seeds_and_to_lend(bo, circle, 5) == (8, 3)

    _ = sow(ann, circle, 5, 4)
    expect seeds_and_to_lend(bo, circle, 5) == (4, 3)
    _ = sow(ann, circle, 5, 2)
    expect seeds_and_to_lend(bo, circle, 5) == (2, 2)
    expect is_refused(sow(bo, circle, 5, 3), "too_few_seeds")
    expect sow(bo, circle, 5, 2).status() == 200
  })
}

test "the allowance and the share stay with the plot, through a restart and a new member" {
  with_server(() => {
    (ann, bo) = (sign_up("ann"), sign_up("bo"))
    circle = found_circle(ann, neighbors: [bo])
    harvest_roxa(bo, circle, plants: 8, net: true)
    for left in [24, 0] { expect sow_and_pull(bo, circle, 2, 24) == left }
    expect bo.delete("{circle}/members/me").status() == 204
    expect seeds_and_to_lend(ann, circle, 5) == (24, 12)

    kill()
    start([])
    di = sign_up("di")
    invite(ann, circle, di)
    expect di.get("{circle}/plot").int_at("plot") == 2 and may_borrow(di, circle) == 0
    expect sow(di, circle, 5, 24).int_at("may_borrow") == 0
  })
}

test "of two who ask for the half at once, one gets it, and a repeat is free" (delays: [u8; 2]) {
  with_server(() => {
    (ann, bo, cy) = (sign_up("ann"), sign_up("bo"), sign_up("cy"))
    circle = found_circle(ann, neighbors: [bo, cy])
    harvest_roxa(ann, circle, plants: 8, net: true)
    expect seeds_and_to_lend(ann, circle, 5) == (24, 12)
    keyed = [bo, cy].map(member => member.with_header("idempotency-key", "k"))
    replies = race(delays, i => sow(keyed[i], circle, 5, 12))
    (winner, loser) = if replies[0].status() == 200 { (0, 1) } else { (1, 0) }
    expect is_refused(replies[loser], "keepers_share") and may_borrow(keyed[loser], circle) == 48

    expect sow(keyed[winner], circle, 5, 12).body == replies[winner].body
    plot = keyed[winner].get("{circle}/plot")
    expect plot.int_at("plants.size") == 12 and plot.int_at("may_borrow") == 36
    expect seeds_and_to_lend(ann, circle, 5) == (12, 0)
  })
}

// The model works out the limits from the last report's harvests and a list of this season's
// sowings.
data Loan { plot: Int, packet: Int, count: Int }
type Ledger { harvests: List<Harvest>, loans: List<Loan> = [] }

fn Ledger.borrowed_by(self, plot: Int) -> Int {
  @loans.filter(loan => loan.plot == plot).sum(loan => loan.count)
}

// Whether borrowers would have more than half of a fresh harvest, after `count` more seeds.
fn Ledger.would_pass_half(self, packet: Int, count: Int) -> Bool {
  lent = @loans.filter(loan => loan.packet == packet).sum(loan => loan.count)
  @harvests.any(made => made.packet == packet and 2 * (lent + count) > made.seeds)
}

// The code that a sowing should be refused with, if any.
fn Ledger.refusal(self, garden: Garden, plot: Plot, packet: Packet, count: Int) -> Text? {
  is_borrowing = packet.keeper != plot
  if is_borrowing and packet.is_held_back { return "held_back" }
  if count > packet.seeds.size { return "too_few_seeds" }
  if garden.plants_in(plot).size + count > 24 { return "no_room" }
  if is_borrowing and @borrowed_by(plot) + count > 48 { return "borrow_limit" }
  if is_borrowing and @would_pass_half(packet.number, count) { return "keepers_share" }
  none
}

// Sows, and expects the ledger's answer.
fn Ledger.try_sowing(edit self, edit garden: Garden, plot: Plot, place: u8, count: PlantCount) {
  before = copy garden
  packet = before.packets[place % before.packets.size]
  expected = @refusal(before, plot, packet, count)

  // Members can see both limits coming.
  expect garden.may_borrow(plot) == 48 - @borrowed_by(plot)
  expect (count <= packet.to_lend(garden.season))
    == (not packet.is_held_back
      and count <= packet.seeds.size
      and not @would_pass_half(packet.number, count))

  garden.sow(plot, packet.number, count) catch refusal {
    expect expected == "{refusal}" and garden == before
    return
  }

  expect expected is none
  if packet.keeper != plot { @loans.push(Loan { plot, packet: packet.number, count }) }
}

// Drawn moves seldom reach a limit, so a spree clears the plot and sows it, up to six times.
type Rounds = Int where 1 <= it <= 6
data Spree { plot: Plot, place: u8, count: PlantCount, rounds: Rounds }

fn Spree.moves(self) -> List<Move> {
  round: List<Move> = [:pull(@plot, 24), :sow(@plot, @place, @count)]
  List.filled(@rounds, round).flat_map(pair => pair)
}

test "in any run of moves, a plot can borrow just what the season's limits allow" (
  seed: u8,
  drawn: List<Move>,
  sprees: List<Spree>,
) {
  var rng = random.new(seed), garden = Garden(edit rng)
  grow(edit garden, 1, 1, rng.between(2, 24))
  grow(edit garden, 2, 2, rng.between(2, 8), net: true)
  var ledger = Ledger { harvests: garden.close_season(edit rng).harvests }
  for move in mixed_in(drawn, sprees.map(spree => spree.moves()), edit rng) {
    if garden.packets.is_empty() { return }
    match move {
      :sow(plot, place, count) => ledger.try_sowing(edit garden, plot, place, count)
      :close => ledger = Ledger { harvests: garden.close_season(edit rng).harvests }
      :pull(_, _) => expect make_move(edit garden, move, edit rng) succeeds
      else => make_move(edit garden, move, edit rng) catch _ {}
    }
  }
}
