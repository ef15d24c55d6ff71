import server/scenarios { anonymous }
import ./players {
  found_circle, harvest_roxa, hold_back, offer, pass_week, sign_up, sow, with_server,
}

with scenarios

test "anyone can read about the varieties" {
  with_server(() => {
    catalog = anonymous().get("/varieties")
    expect catalog.int_at("varieties.size") == 4
    expect catalog.json_at("varieties.0.hallmarks") == `["purple","ribbed","flat_headed"]`
  })
}

test "a new circle has a packet of each variety" {
  with_server(() => {
    ann = sign_up("ann")
    shelf = ann.get("{found_circle(ann)}/packets")
    expect shelf.int_at("packets.size") == 4
    expect shelf.json_at("packets.3")
      == `{"packet":4,"variety":"dourada","harvested_in":0,"plot":null,"keeper":null,"held_back":false,"seeds":100,"to_lend":100,"parents":null,"heirlooms":null}`
  })
}

test "a harvest can be borrowed, except while its keeper holds it back" {
  with_server(() => {
    (ann, bo) = (sign_up("ann"), sign_up("bo"))
    circle = found_circle(ann, neighbors: [bo])
    harvest_roxa(ann, circle, plants: 4, net: false)
    expect sow(bo, circle, 5, 2).int_at("plants.0.packet") == 5

    expect hold_back(ann, circle, 5).status() == 204
    expect bo.get("{circle}/packets").json_at("packets.4.held_back") == "true"
    expect sow(bo, circle, 5, 2).text_at("error") == "held_back"
    expect sow(ann, circle, 5, 2).status() == 200
    expect offer(bo, circle, 5).text_at("error") == "not_keeper"
    expect hold_back(ann, circle, 1).text_at("error") == "not_keeper"

    expect offer(ann, circle, 5).status() == 204
    expect sow(bo, circle, 5, 13).text_at("error") == "too_few_seeds"
    expect sow(bo, circle, 5, 12).text_at("error") == "keepers_share"
    expect sow(bo, circle, 5, 6).status() == 200
  })
}

test "a member who leaves doesn't lock their seed away" {
  with_server(() => {
    (ann, bo) = (sign_up("ann"), sign_up("bo"))
    circle = found_circle(ann, neighbors: [bo])
    harvest_roxa(ann, circle, plants: 4, net: false)
    expect hold_back(ann, circle, 5).status() == 204
    expect ann.delete("{circle}/members/me").status() == 204
    expect bo.get("{circle}/packets").json_at("packets.4.keeper") == "null"
    expect sow(bo, circle, 5, 16).text_at("error") == "keepers_share"
    expect sow(bo, circle, 5, 8).status() == 200
    pass_week()
    expect sow(bo, circle, 5, 8).status() == 200
  })
}
