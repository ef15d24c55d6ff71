import server/scenarios { anonymous, becomes_true, move_clock, set_disk_fault, wait }
import ./players { due_at, found_circle, sign_up, sow, with_server }

with scenarios

// An answer is reused for a moment, so this waits a second first.
fn health() -> Int {
  wait(1s)
  anonymous().get("/healthz").status()
}

test "health is bad for a minute after a sowing finds the disk full" {
  with_server(() => {
    ann = sign_up("ann")
    circle = found_circle(ann)
    _ = sow(ann, circle, 1, 20)
    expect sow(ann, circle, 1, 5).text_at("error") == "no_room"
    expect health() == 200

    set_disk_fault(:full)
    expect sow(ann, circle, 1, 4).status() == 507
    expect health() == 503
    expect ann.get("{circle}/packets").status() == 200

    set_disk_fault(:ok)
    wait(63s)
    expect anonymous().get("/healthz").body == "ok"
    expect sow(ann, circle, 1, 4).status() == 200
  })
}

test "health is bad while a season is over a minute overdue" {
  with_server(() => {
    ann = sign_up("ann")
    circle = found_circle(ann)
    move_clock(due_at(ann, circle) - Clock.now() - 10s)
    _ = found_circle(ann)  // This one isn't due.
    set_disk_fault(each(:full, :error))
    wait(10s + 57s)
    expect health() == 200
    wait(6s)
    expect health() == 503
    wait(5m)
    expect health() == 503 and ann.get(circle).int_at("season") == 1

    set_disk_fault(:ok)
    expect becomes_true(2m, () => ann.get(circle).int_at("season") == 2)
    expect health() == 200
  })
}
