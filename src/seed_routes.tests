import server/scenarios { anonymous }
import ./players { found_circle, sign_up, with_server }

with scenarios

test "anyone can read about the varieties" {
  with_server(() => {
    catalog = anonymous().get("/varieties")
    expect catalog.int_at("varieties.size") == 4
    expect catalog.json_at("varieties.0.hallmarks") == `["purple","ribbed","flat_headed"]`
  })
}

test "a new circle has a packet of each variety" {
  with_server(() => {
    ann = sign_up("ann")
    shelf = ann.get("{found_circle(ann)}/packets")
    expect shelf.int_at("packets.size") == 4
    expect shelf.json_at("packets.3")
      == `{"packet":4,"variety":"dourada","harvested_in":0,"plot":null,"keeper":null,"held_back":false,"seeds":100}`
  })
}
