// Starts the server on data that an earlier version saved.
import server/scenarios { day, kill, move_clock, start, write_file }
import ./main
import ./players { cross, invite, let_flower, log_in, pass_week, sign_up, sow }

with scenarios

// The data that the last version with no limits on borrowing saved in a scene. A week in, its
// circle is in season 2, and Bo has sown 10 of the 24 seeds that Ann harvested as packet 5.
const before_limits = embed "before_limits/"

// The same, from the last version with no hand crosses. Ann has harvested 16 seeds as packet 5, and
// in season 2 Bo has sown plants 5 and 6, which are Roxa.
const before_crosses = embed "before_crosses/"

test "in the season that's open at the upgrade, nothing counts as borrowed yet" {
  scenarios.run(main.main, autostart: false, () => {
    for (name, contents) in before_limits { write_file("data/{name}", contents) }
    move_clock(day * 8)
    start([])

    (ann, bo) = (log_in("ann"), log_in("bo"))
    circle = "/circles/{bo.get("/circles").text_at("circles.0.id")}"
    plot = bo.get("{circle}/plot")
    expect plot.int_at("season") == 2 and plot.int_at("plants.size") == 10
    expect plot.int_at("may_borrow") == 48
    shelf = bo.get("{circle}/packets")
    expect shelf.int_at("packets.4.seeds") == 14 and shelf.int_at("packets.4.to_lend") == 7

    // The half stays that of the 14, however many its keeper sows.
    expect sow(ann, circle, 5, 4).status() == 200
    expect sow(bo, circle, 5, 8).text_at("error") == "keepers_share"
    expect sow(bo, circle, 5, 7).int_at("may_borrow") == 41
    expect bo.get("{circle}/packets").int_at("packets.4.to_lend") == 0

    pass_week()
    expect sow(bo, circle, 5, 3).int_at("may_borrow") == 45
  })
}

test "a circle from before hand crosses has none, and a new one outlasts its member" {
  scenarios.run(main.main, autostart: false, () => {
    for (name, contents) in before_crosses { write_file("data/{name}", contents) }
    move_clock(day * 8)
    start([])

    (ann, bo) = (log_in("ann"), log_in("bo"))
    circle = "/circles/{bo.get("/circles").text_at("circles.0.id")}"
    shelf = bo.get("{circle}/packets")
    expect shelf.int_at("packets.size") == 5
    for i in 0..5 { expect shelf.json_at("packets.{i}.parents") == "null" }
    expect bo.get("{circle}/seasons").json_at("seasons.0.harvests")
      == `[{"packet":5,"plot":1,"variety":"roxa","seeds":16,"mothers":4,"fathered_by_other_plots":0,"fathered_by_other_varieties":0,"parents":null,"heirlooms":null}]`
    expect bo.get("{circle}/plot").json_at("crosses") == "[]"

    _ = let_flower(bo, circle, [5, 6], net: false)
    expect cross(bo, circle, [(5, 6)]).status() == 200
    expect bo.delete("{circle}/members/me").status() == 204
    kill()
    start([])

    cy = sign_up("cy")
    invite(ann, circle, cy)
    plot = cy.get("{circle}/plot")
    expect plot.int_at("plot") == 2 and plot.json_at("crosses") == `[{"mother":5,"father":6}]`

    pass_week()
    later = cy.get("{circle}/packets")
    expect later.int_at("packets.size") == 6
    expect later.int_at("packets.5.plot") == 2 and later.int_at("packets.5.seeds") == 6
  })
}
