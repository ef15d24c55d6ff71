// Crossing chosen plants by hand.
import server/scenarios { Reply, TestClient }
import ./players {
  cross, find_plant, found_circle, invite, let_flower, pass_week, sign_up, sow, with_server,
}

with scenarios

// Ann and Bo have plots 1 and 2.
fn circle_of_two() -> (TestClient, TestClient, Text) {
  (ann, bo) = (sign_up("ann"), sign_up("bo"))
  circle = found_circle(ann)
  invite(ann, circle, bo)
  (ann, bo, circle)
}

fn crosses_in(plot: Reply) -> List<(Int, Int)> {
  List.filled_by(plot.int_at("crosses.size"), i => {
    (plot.int_at("crosses.{i}.mother"), plot.int_at("crosses.{i}.father"))
  })
}

test "each list of crosses replaces the last, and the plot shows them by mother" {
  with_server(() => {
    (ann, bo, circle) = circle_of_two()
    expect sow(ann, circle, 1, 4).json_at("crosses") == "[]"
    _ = let_flower(ann, circle, [1, 2, 3, 4], net: false)
    expect cross(ann, circle, [(1, 2)]).json_at("crosses") == `[{"mother":1,"father":2}]`

    // A father may serve several mothers, and be a mother himself.
    plot = cross(ann, circle, [(4, 3), (2, 3), (3, 4)])
    expect crosses_in(plot) == [(2, 3), (3, 4), (4, 3)]
    expect ann.get("{circle}/plot").body == plot.body

    expect crosses_in(cross(bo, circle, [])).is_empty()
    expect ann.get("{circle}/plot").body == plot.body
    expect crosses_in(cross(ann, circle, [])).is_empty()
  })
}

test "a list gets the first refusal that any of its crosses earns, and changes nothing" {
  with_server(() => {
    (ann, bo, circle) = circle_of_two()
    earliest = find_plant(sow(ann, circle, 1, 20), "roxa", first_day: 1)
    (dourada, resting, bos) = (21, 22, 23)
    _ = sow(ann, circle, 4, 2)
    _ = sow(bo, circle, 1, 1)
    _ = let_flower(ann, circle, List.filled_by(21, i => i + 1), net: false)
    _ = let_flower(bo, circle, [bos], net: false)
    plot = cross(ann, circle, [(1, 2)])
    expect crosses_in(plot) == [(1, 2)]

    refusals: List<(List<(Int, Int)>, Int, Text)> = [
      ([(1, 2), (2, 3), (3, 4), (4, 5)], 400, "bad_request"),
      ([(1, 2), (1, 3)], 400, "bad_request"),
      ([(1, 2), (1, 2)], 400, "bad_request"),
      ([(1, 1)], 400, "bad_request"),
      ([(1, bos), (2, 2)], 400, "bad_request"),
      ([(1, bos)], 404, "no_such_plant"),
      ([(bos, 1)], 404, "no_such_plant"),
      ([(1, resting), (2, 99)], 404, "no_such_plant"),
      ([(earliest, dourada), (1, bos)], 404, "no_such_plant"),
      ([(1, resting)], 409, "not_flowering"),
      ([(resting, 1)], 409, "not_flowering"),
      ([(earliest, dourada), (1, resting)], 409, "not_flowering"),
      ([(earliest, dourada)], 409, "no_overlap"),
      ([(3, 4), (dourada, earliest)], 409, "no_overlap"),
    ]

    for (pairs, status, code) in refusals {
      reply = cross(ann, circle, pairs)
      expect reply.status() == status and reply.text_at("error") == code
      expect ann.get("{circle}/plot").body == plot.body
    }
  })
}

test "a cross is dropped with either parent, and doesn't come back" {
  with_server(() => {
    (ann, _, circle) = circle_of_two()
    six: List<Int> = [1, 2, 3, 4, 5, 6]
    _ = sow(ann, circle, 1, 6)
    _ = let_flower(ann, circle, six, net: false)
    _ = cross(ann, circle, [(1, 2), (3, 2), (5, 6)])
    expect crosses_in(let_flower(ann, circle, six, net: true)) == [(1, 2), (3, 2), (5, 6)]
    expect crosses_in(ann.post("{circle}/plot/pull", `{"plants":[2]}`)) == [(5, 6)]
    expect crosses_in(let_flower(ann, circle, [1, 3, 4, 5], net: false)).is_empty()
    expect crosses_in(let_flower(ann, circle, [1, 3, 4, 5, 6], net: false)).is_empty()

    pass_week()
    report = ann.get("{circle}/seasons")
    expect report.int_at("seasons.0.harvests.size") == 1
    expect report.int_at("seasons.0.harvests.0.seeds") == 20
  })
}

test "a mother who is left out or pulled up takes only her own cross with her" {
  with_server(() => {
    (ann, _, circle) = circle_of_two()
    _ = sow(ann, circle, 1, 4)
    _ = let_flower(ann, circle, [1, 2, 3, 4], net: false)
    _ = cross(ann, circle, [(1, 4), (2, 4), (3, 4)])
    expect crosses_in(let_flower(ann, circle, [2, 3, 4], net: false)) == [(2, 4), (3, 4)]
    expect crosses_in(let_flower(ann, circle, [1, 2, 3, 4], net: false)) == [(2, 4), (3, 4)]
    expect crosses_in(ann.post("{circle}/plot/pull", `{"plants":[3]}`)) == [(2, 4)]

    // Moves that are refused drop nothing.
    expect ann.post("{circle}/plot/pull", `{"plants":[4,3]}`).status() == 404
    expect let_flower(ann, circle, [1, 3], net: false).status() == 404
    expect crosses_in(ann.get("{circle}/plot")) == [(2, 4)]
  })
}

test "neighbors don't see a bagged plant in flower, but it counts toward a net's eight" {
  with_server(() => {
    (ann, bo, circle) = circle_of_two()
    _ = sow(ann, circle, 1, 9)
    _ = let_flower(ann, circle, [1, 2], net: false)
    _ = cross(ann, circle, [(1, 2)])
    seen = bo.get(circle)
    expect seen.int_at("flowering.size") == 1 and seen.int_at("flowering.0.plants") == 1

    nine = List.filled_by(9, i => i + 1)
    expect let_flower(ann, circle, nine, net: true).text_at("error") == "net_too_small"
  })
}
