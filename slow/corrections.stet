// The flood of corrections in test/run.stet, kept up for 150 seconds. The gate doesn't run it.
// Build it with `stet build slow/corrections.stet --dev -o FILE`, and run that in an empty folder,
// with PROGRAM set to the built desk and PORT to a free port.
import /test/run

fn main() {
  run.save_users()
  run.check_corrections_to_many_dealings(shares_parcels: true, flood_time: 150s, pause: 5s)
}
