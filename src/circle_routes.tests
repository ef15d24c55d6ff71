import json
import server/scenarios { TestClient, anonymous, becomes_true, stored_rows }
import ./players { delete_account, found_circle, invitation_to, invite, race, sign_up, with_server }

with scenarios

test "a circle's founder gets its first plot" {
  with_server(() => {
    ann = sign_up("ann")
    founded = ann.post("/circles", `{"name":"Horta do Côa"}`)
    expect founded.status() == 201 and founded.text_at("name") == "Horta do Côa"
    expect founded.json_at("members") == `[{"name":"ann","plot":1}]`
    expect ann.post("/circles", `{"name":" "}`).status() == 400
    expect anonymous().post("/circles", `{"name":"Horta"}`).status() == 401
  })
}

fn found_named(founder: TestClient, name: Str) -> scenarios.Reply {
  founder.post("/circles", json.object().put("name", name).finish())
}

test "a name that could garble a terminal founds nothing" {
  with_server(() => {
    ann = sign_up("ann")
    for code in ["0000", "0009", "000A", "001B", "007F", "009B", "2028", "202E", "2066"] {
      refused = ann.post("/circles", `{"name":"a\u` + code + `b"}`)
      expect refused.status() == 400 and refused.text_at("error") == "bad_request"
    }

    expect stored_rows("circles").is_empty()
    for name in ["Horta do Côa 🥬", "\u{1F469}\u{200D}\u{1F33E}"] {
      founded = found_named(ann, name)
      expect founded.status() == 201 and founded.text_at("name") == name
    }
  })
}

test "a circle's name has 1 to 80 characters, however many bytes they take" {
  with_server(() => {
    ann = sign_up("ann")
    expect found_named(ann, "\u{E3}".repeat(80)).status() == 201
    for length in [81, 0] {
      refused = found_named(ann, "\u{E3}".repeat(length))
      expect refused.status() == 400 and refused.text_at("error") == "bad_request"
    }
  })
}

test "a member is in ten circles at most" {
  with_server(() => {
    ann = sign_up("ann")
    for _ in 0..10 { _ = found_circle(ann) }
    expect ann.post("/circles", `{"name":"Horta"}`).text_at("error") == "too_many_circles"
    expect ann.get("/circles").int_at("circles.size") == 10

    bo = sign_up("bo")
    circle = found_circle(bo)
    joined = ann.post("{circle}/members", invitation_to(circle, bo))
    expect joined.text_at("error") == "too_many_circles"
  })
}

test "a circle is seen and joined only with its invitation" {
  with_server(() => {
    (ann, bo) = (sign_up("ann"), sign_up("bo"))
    circle = found_circle(ann)
    expect bo.get(circle).status() == 404
    expect bo.post("{circle}/members", `{"invitation":""}`).status() == 404

    invite(ann, circle, bo)
    expect bo.get(circle).json_at("members") == `[{"name":"ann","plot":1},{"name":"bo","plot":2}]`
    again = bo.post("{circle}/members", invitation_to(circle, ann))
    expect again.text_at("error") == "already_member"
  })
}

test "leaving frees the plot and ends the invitation" {
  with_server(() => {
    (ann, bo, cy) = (sign_up("ann"), sign_up("bo"), sign_up("cy"))
    circle = found_circle(ann, neighbors: [bo])
    old_invitation = invitation_to(circle, ann)
    expect ann.delete("{circle}/members/me").status() == 204
    expect ann.get(circle).status() == 404
    expect ann.post("{circle}/members", old_invitation).status() == 404

    invite(bo, circle, cy)
    expect cy.get(circle).json_at("members") == `[{"name":"bo","plot":2},{"name":"cy","plot":1}]`
  })
}

test "a deleted account leaves its circles, and the last to leave takes the circle away" {
  with_server(() => {
    (ann, bo) = (sign_up("ann"), sign_up("bo"))
    circle = found_circle(ann, neighbors: [bo])
    expect delete_account(ann).status() == 204
    expect becomes_true(1m, () => bo.get(circle).int_at("members.size") == 1)
    expect bo.delete("{circle}/members/me").status() == 204
    expect stored_rows("circles").is_empty()
  })
}

test "a deleted account's invitation doesn't let anyone take over its circle" {
  with_server(() => {
    (ann, eve) = (sign_up("ann"), sign_up("eve"))
    circle = found_circle(ann)
    old_invitation = invitation_to(circle, ann)
    simulate(only: [], () => {
      expect delete_account(ann).status() == 204
      expect eve.post("{circle}/members", old_invitation).status() == 404
    })
  })
}

test "of two who ask for the last plot at once, one gets it" (delays: [u8; 2]) {
  with_server(() => {
    ann = sign_up("ann")
    circle = found_circle(ann)
    for plot in 2..12 { invite(ann, circle, sign_up("member{plot}")) }
    (rivals, body) = ([sign_up("bo"), sign_up("cy")], invitation_to(circle, ann))
    replies = race(delays, i => rivals[i].post("{circle}/members", body))
    expect replies.map(reply => reply.status()).sorted() == [201, 409]
    for i, reply in replies {
      plot = rivals[i].get("{circle}/plot")
      expect if reply.status() == 201 { plot.int_at("plot") == 12 } else { plot.status() == 404 }
    }
  })
}
