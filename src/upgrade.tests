// Starts the server on data that an earlier version saved.
import server/scenarios { TestClient, anonymous, as_user, day, move_clock, start, write_file }
import ./main
import ./players { pass_week, sow }

with scenarios

// The data that the last version with no limits on borrowing saved in a scene. A week in, its
// circle is in season 2, and Bo has sown 10 of the 24 seeds that Ann harvested as packet 5.
const before_limits = embed "before_limits/"

fn log_in(name: Str) -> TestClient {
  as_user(name)
    .with_login(anonymous().post("/login", "name={name}&password={name}+password", :form))
}

test "in the season that's open at the upgrade, nothing counts as borrowed yet" {
  scenarios.run(main.main, autostart: false, () => {
    for (name, contents) in before_limits { write_file("data/{name}", contents) }
    move_clock(day * 8)
    start([])

    (ann, bo) = (log_in("ann"), log_in("bo"))
    circle = "/circles/{bo.get("/circles").text_at("circles.0.id")}"
    plot = bo.get("{circle}/plot")
    expect plot.int_at("season") == 2 and plot.int_at("plants.size") == 10
    expect plot.int_at("may_borrow") == 48
    shelf = bo.get("{circle}/packets")
    expect shelf.int_at("packets.4.seeds") == 14 and shelf.int_at("packets.4.to_lend") == 7

    // The half stays that of the 14, however many its keeper sows.
    expect sow(ann, circle, 5, 4).status() == 200
    expect sow(bo, circle, 5, 8).text_at("error") == "keepers_share"
    expect sow(bo, circle, 5, 7).int_at("may_borrow") == 41
    expect bo.get("{circle}/packets").int_at("packets.4.to_lend") == 0

    pass_week()
    expect sow(bo, circle, 5, 3).int_at("may_borrow") == 45
  })
}
