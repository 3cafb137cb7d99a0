// Runs the real main on a simulated network, disk and clock. The tests are in scenes/, by subject.
import server/scenarios

// Runs a scene on a machine that has the desk and this users file. The desk is started with
// `arguments`, if there are any. A scene that calls `simulate` needs that, since `simulate` only
// waits for a restart to finish if the server was started this way.
pub fn with_machine(users: Str, arguments: Str = "", scene: fn()) {
  scenarios.run(
    main,
    autostart: not arguments.is_empty(),
    settings: arguments.words().list(),
    files: [("users", users)],
    scene,
  )
}
