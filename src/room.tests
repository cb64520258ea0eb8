fn time_out(device: Device, times: Int) {
  for _ in 0..times { Timeouts.add(device) }
}

test "with the least memory, there's still room after 250 calls have hung" {
  var held = 0
  for _ in 0..250 {
    held += wait_for_piece(:card(0), 64 << 10) else panic("no room")
    Timeouts.add(:card(0))
  }

  expect held <= 64 << 10
}

test "a device that has no room left waits out its time limit, and takes none of another's" {
  time_out(:drive(:first), 1000)
  start = Clock.monotonic()
  expect tasks.limit_waits(10s, () => wait_for_piece(:drive(:first), 64 << 10)) is none
  expect 10s <= Clock.monotonic() - start < 11s
  for other in [Device.drive(:second), :card(0)] {
    expect wait_for_piece(other, 64 << 10) == 32 << 10
  }
}
