import server/scenarios { anonymous }
import ./players { found_circle, sign_up, with_server }

with scenarios

test "a circle's founder gets its first plot" {
  with_server(() => {
    ann = sign_up("ann")
    founded = ann.post("/circles", `{"name":"Horta do Côa"}`)
    expect founded.status() == 201 and founded.text_at("name") == "Horta do Côa"
    expect founded.json_at("members") == `[{"name":"ann","plot":1}]`
    expect ann.post("/circles", `{"name":" "}`).status() == 400
    expect anonymous().post("/circles", `{"name":"Horta"}`).status() == 401
  })
}

test "a member is in ten circles at most" {
  with_server(() => {
    ann = sign_up("ann")
    for _ in 0..10 { _ = found_circle(ann) }
    expect ann.post("/circles", `{"name":"Horta"}`).text_at("error") == "too_many_circles"
  })
}
