import server/scenarios { day, wait }
import ./players { found_circle, sign_up, with_server }

with scenarios

test "an old session needs the password to delete the account" {
  with_server(() => {
    ann = sign_up("ann")
    wait(day)
    expect ann.delete("/me").status() == 403
    expect ann.call("DELETE", "/me", `{"password":"ann password"}`).status() == 204
  })
}

test "a new session needs the password too" {
  with_server(() => {
    ann = sign_up("ann")
    circle = found_circle(ann)
    before = ann.get(circle).body
    for body in [`{"password":"not my password"}`, ""] {
      refused = ann.call("DELETE", "/me", body)
      expect refused.status() == 403 and refused.text_at("error") == "bad_password"
      expect ann.get(circle).body == before
    }

    expect ann.call("DELETE", "/me", `{"password":"ann password"}`).status() == 204
    expect ann.get(circle).status() == 401
  })
}

test "logging out ends just the session that asks" {
  with_server(() => {
    first = sign_up("ann")
    circle = found_circle(first)
    second = players.log_in("ann")
    expect first.post("/logout", "").status() == 204
    expect first.get(circle).status() == 401
    expect second.get(circle).status() == 200
  })
}
