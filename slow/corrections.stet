// The flood of corrections in test/floods.stet, kept up for 150 seconds. The gate doesn't run it.
// Build it with `stet build slow/corrections.stet --dev -o FILE`, and run that in an empty folder,
// with PROGRAM set to the built desk and PORT to a free port.
import /test/floods
import /test/run

fn main() {
  run.save_users()
  floods.check_corrections_to_many_dealings(shares_parcels: true, flood_time: 150s, pause: 5s)
}
