// What a wrong clock does to a circle, and the repair that RESCHEDULE=1 makes.
import server/scenarios { TestClient, checkpoint, day, kill, move_clock, power_loss, start, wait }
import ./players { due_at, found_circle, log_in, sign_up, sow, with_server }

with scenarios

// Ends the open season, and leaves the next one due far away.
fn run_ahead(by: Duration) {
  move_clock(by)
  wait(5s)
  move_clock(-by)
}

// All that a member can see of a circle, but for when its season ends.
fn all_but_the_end(member: TestClient, circle: Str) -> List<Text> {
  shown = member.get(circle)
  [shown.body.replace(shown.text_at("season_ends_at"), "")]
    + ["plot", "packets", "seasons"].map(part => member.get("{circle}/{part}").body)
}

test "the repair brings back a season that a wrong clock put a year away" {
  (days_later, repaired) = each((1, "2027-03-08T09:00"), (5, "2027-03-15T09:00"))
  with_server(() => {
    circle = found_circle(sign_up("ann"))
    run_ahead(day * 365)
    ann = log_in("ann")
    expect sow(ann, circle, 1, 4).int_at("season") == 2
    expect ann.get("{circle}/seasons").int_at("seasons.size") == 1
    before = all_but_the_end(ann, circle)
    start([])
    expect "{due_at(ann, circle)}".starts_with("2028-03-06T09:00")

    move_clock(day * days_later)
    for setting in ["RESCHEDULE=1", "RESCHEDULE=", "RESCHEDULE=1"] {
      kill()
      start(["{setting}"])
      expect "{due_at(ann, circle)}".starts_with(repaired)
      expect all_but_the_end(ann, circle) == before
    }

    move_clock(due_at(ann, circle) - Clock.now())
    wait(5s)
    expect ann.get(circle).int_at("season") == 3
  })
}

test "the repair leaves a season that an outage made ten days long" {
  with_server(() => {
    ann = sign_up("ann")
    circle = found_circle(ann)
    kill()
    move_clock(day * 11)
    start([])
    wait(5s)
    expect "{due_at(ann, circle)}".starts_with("2027-03-22T09:00")
    start(["RESCHEDULE=1"])
    expect "{due_at(ann, circle)}".starts_with("2027-03-22T09:00")
  })
}

test "whatever fails during the repair, it's done and saved by the time that the server answers" {
  with_server(() => {
    founder = sign_up("ann")
    circles = [found_circle(founder), found_circle(founder)]
    run_ahead(day * 21)
    kill()
    simulate(() => start(["RESCHEDULE=1"]))
    power_loss()
    start(["RESCHEDULE="])
    for circle in circles {
      expect "{due_at(founder, circle)}".starts_with("2027-03-08T09:00")
    }
  })
}

test "any other value of RESCHEDULE stops the server from starting" {
  value = each("soon", "0", "true", "01", "2")
  with_server(() => {
    kill()
    since = checkpoint()
    start(["RESCHEDULE={value}"])
    expect since.exit_codes() == [2] and since.was_logged("RESCHEDULE: it must be 1")
  })
}

type Length = Int where 1 <= it <= 10_080
type Halves = Int where 0 <= it <= 8

// The clock's error and the wait for the repair are in halves of the first circle's season, so that
// many draws fall on each side of the line.
test "whatever the clock did, the repair leaves no circle stalled, and moves no other end" (
  lengths: [Length; 3],
  halves_ahead: Halves,
  halves_later: Halves,
) {
  with_server(() => {
    founder = sign_up("ann")
    circles = lengths.map(minutes => {
      start(["SEASON={minutes}m"])
      found_circle(founder)
    })

    run_ahead(30s * lengths[0] * (2 + halves_ahead))
    move_clock(30s * lengths[0] * halves_later)
    wait(5s)
    ann = log_in("ann")
    before = circles.map(circle => (due_at(ann, circle), all_but_the_end(ann, circle)))
    start(["RESCHEDULE=1"])

    for i, (was_due, rest) in before {
      (length, due, now) = (1m * lengths[i], due_at(ann, circles[i]), Clock.now())
      expect all_but_the_end(ann, circles[i]) == rest
      if was_due - now > length * 3 / 2 {
        expect length / 2 <= due - now < length * 3 / 2
        expect (was_due - due).ms() % length.ms() == 0
      } else {
        expect due == was_due
      }
    }
  })
}
