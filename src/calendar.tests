const due = Moment.from_ms(1_800_000_000_000)

expect Calendar {}.next_end(due, due) == due + 168h
expect Calendar {}.next_end(due, due + 84h) == due + 168h
expect Calendar {}.next_end(due, due + 85h) == due + 336h

test "however late a season ends, the next is on the beat and has time to be played" (
  seconds_late: u32,
) {
  now = due + Duration.from_seconds(seconds_late)
  next = Calendar {}.next_end(due, now)
  expect 84h <= next - now < 252h
  expect (next - due).ms() % 168h.ms() == 0
}

expect Calendar {}.repaired_end(due, due + 1h) is none
expect Calendar {}.repaired_end(due, due - 252h) is none
expect Calendar {}.repaired_end(due, due - 252h - 1ms) == due - 168h
expect Calendar {}.repaired_end(due, due - 420h) == due - 336h
expect Calendar {}.repaired_end(due, due - 420h + 1ms) == due - 168h
