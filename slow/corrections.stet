// The flood of corrections to shared parcels in test/floods.stet, kept up for 150 seconds. The gate
// doesn't run it. Build it with `stet build slow/corrections.stet --dev -o FILE`, and run that in
// an empty folder, with PROGRAM set to the built desk and PORT to a free port.
import tasks
import /test/support/flooding {
  check_bob_can_fix, check_eve_can_register, correct_every_lease, lodge_many_leases, long_parcel,
}
import /test/support/harness { save_users, start_server, stop_server }

fn main() {
  save_users()
  server = start_server("shared-parcels", "100M")
  lodge_many_leases()
  end = Clock.now() + 150s
  var round = 0
  while round < 6 or Clock.now() < end {
    _ = correct_every_lease(_ => long_parcel(round))
    round += 1
  }

  _ = tasks.sleep(5s)
  check_bob_can_fix()
  check_eve_can_register()
  stop_server(server)
}
