// Tests of the whole server, which find each route by themselves.
import server/access_test { Customer }
import server/request_search
import server/scenarios { anonymous, as_user, day, wait }
import ./players { sign_up, with_server }

with scenarios

// A customer is one circle.
fn set_up_customer(name: Str) -> Customer {
  founder = sign_up(name)
  login = anonymous().post("/login", "name={name}&password={name}+password", :form)
  spare = as_user(name).with_login(login)
  Customer { people: [founder], leavers: [(spare, spare.new_request("POST", "/logout", ""))] }
}

test "each route keeps circles apart" {
  set_time_limit(5m)
  access_test.run(with_server, set_up_customer)
}

test "no sequence of requests breaks a rule" (seed: request_search.Seed) {
  request_search.run(with_server, seed, set_up_customer)
}

test "an old session needs the password to delete the account" {
  with_server(() => {
    ann = sign_up("ann")
    wait(day)
    expect ann.delete("/me").status() == 403
    expect ann.call("DELETE", "/me", `{"password":"ann password"}`).status() == 204
  })
}
