import sim

test "a connection that's stopped keeps its seat until its requests have been carried out"
    with Tray = new(1) {
  sim.allow_panics(1)
  request_count = each(0, 1, 2)
  tasks.isolated(() => {
    var seat = take_seat("ann")
    for _ in 0..request_count { seat.hand_in(Moment.epoch(), :refused(:unknown_command)) }

    panic("stopped, as it would be for lack of memory")
  }) catch _ {}

  slips = Tray.take_slips()
  expect slips.size == request_count
  for slip in slips {
    expect take_seat("ann") fails :too_many_connections
    Tray.add_reply(slip.seat_id, "ERR unknown_command\n")
  }

  expect take_seat("ann") succeeds
}
