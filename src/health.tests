import runtime
import server/scenarios {
  anonymous, becomes_true, day, move_clock, served_routes, set_disk_fault, wait,
}
import ./players {
  due_at, found_circle, invitation_to, let_flower, pass_week, sign_up, sow, with_server,
}

with scenarios

// An answer is reused for a moment, so this waits a second first.
fn health() -> Int {
  wait(1s)
  anonymous().get("/healthz").status()
}

test "health is bad for a minute after a sowing finds the disk full" {
  with_server(() => {
    ann = sign_up("ann")
    circle = found_circle(ann)
    _ = sow(ann, circle, 1, 20)
    expect sow(ann, circle, 1, 5).text_at("error") == "no_room"
    expect health() == 200

    set_disk_fault(:full)
    expect sow(ann, circle, 1, 4).status() == 507
    expect health() == 503
    expect ann.get("{circle}/packets").status() == 200

    set_disk_fault(:ok)
    wait(63s)
    expect anonymous().get("/healthz").body == "ok"
    expect sow(ann, circle, 1, 4).status() == 200
  })
}

test "health is bad while a season is over a minute overdue" {
  with_server(() => {
    ann = sign_up("ann")
    circle = found_circle(ann)
    move_clock(due_at(ann, circle) - Clock.now() - 10s)
    _ = found_circle(ann)  // This one isn't due.
    set_disk_fault(each(:full, :error))
    wait(10s + 57s)
    expect health() == 200
    wait(6s)
    expect health() == 503
    wait(5m)
    expect health() == 503 and ann.get(circle).int_at("season") == 1

    set_disk_fault(:ok)
    expect becomes_true(2m, () => ann.get(circle).int_at("season") == 2)
    expect health() == 200
  })
}

// Each move, with a body that works in the scene below, which fills in the invitation.
const moves: List<(Text, Text, Text)> = [
  ("POST", "/circles", `{"name":"Horta"}`),
  ("POST", "/circles/:id/members", ""),
  ("DELETE", "/circles/:id/members/me", ""),
  ("PUT", "/circles/:id/packets/:packet", `{"held_back":true}`),
  ("POST", "/circles/:id/plot/sow", `{"packet":1,"count":4}`),
  ("POST", "/circles/:id/plot/pull", `{"plants":[3]}`),
  ("PUT", "/circles/:id/plot/flowering", `{"plants":[3],"net":true}`),
  ("PUT", "/circles/:id/plot/crosses", `{"crosses":[{"mother":3,"father":4}]}`),
  ("DELETE", "/me", `{"password":"ann password"}`),
]

test "every route that writes is one of those moves, or is for signing in and out" {
  with_server(() => {
    others = served_routes().filter(((method, pattern)) => {
      method != "GET" and not moves.any(move => move.0 == method and move.1 == pattern)
    })

    expect others.map(route => route.1).sorted() == ["/join", "/login", "/logout"]
  })
}

type Trouble = full_disk | broken_disk | full_memory

test "health is bad for just a minute after any move that couldn't be saved, whatever the cause" {
  ((method, pattern, body), trouble) = (each(moves), each(Trouble.all))
  with_server(() => {
    (ann, bo) = (sign_up("ann"), sign_up("bo"))
    circle = found_circle(ann)
    _ = sow(ann, circle, 1, 4)
    _ = let_flower(ann, circle, [1, 2], net: false)
    pass_week()
    expect let_flower(ann, circle, [3, 4], net: false).status() == 200
    path = pattern.replace("/circles/:id", circle).replace(":packet", "5")
    request = if pattern.ends_with("/members") {
      bo.new_request(method, path, invitation_to(circle, ann))
    } else {
      ann.new_request(method, path, body)
    }

    match trouble {
      :full_disk => set_disk_fault(:full)
      :broken_disk => set_disk_fault(:error)
      :full_memory => runtime.simulate_memory_shortage(true)
    }

    // A move that adds no data may still get through when there's no room.
    status = request.send().status()
    expect status is 503 | 507 or (status < 300 and trouble is not :broken_disk)
    set_disk_fault(:ok)
    runtime.simulate_memory_shortage(false)

    expected = if status < 300 { 200 } else { 503 }
    expect health() == expected
    move_clock(-day)  // A wrong clock doesn't stretch the minute.
    wait(57s)
    expect health() == expected
    wait(2s)
    expect health() == 200
  })
}

test "no refusal that's the caller's own doing makes health bad" {
  with_server(() => {
    (ann, eve) = (sign_up("ann"), sign_up("eve"))
    circles = List.filled_by(10, _ => found_circle(ann))
    keyed = ann.with_header("idempotency-key", "k")
    expect sow(keyed, circles[0], 1, 24).status() == 200
    refusals = [
      sow(keyed, circles[0], 2, 1),
      sow(ann, circles[0], 1, 1),
      sow(ann, circles[0], 1, 0),
      sow(eve, circles[0], 1, 1),
      sow(anonymous(), circles[0], 1, 1),
      ann.post("/circles", `{"name":"Horta"}`),
      ann.delete("/me"),
    ]

    expect refusals.map(reply => reply.status()) == [409, 409, 400, 404, 401, 409, 403]
    expect health() == 200
  })
}

test "a member can't make health bad by sending a move slowly" {
  with_server(() => {
    ann = sign_up("ann")
    circle = found_circle(ann)
    slow = ann.with_timeout(5m).with_slow_body(each(29s, 31s, 2m))
    expect sow(slow, circle, 1, 4).status() == 200
    expect health() == 200
  })
}
