// Checks that the built server says why it can't start, and exits with the right code.
import exec
import io
import ./support/harness { check, desk_command, save_users, start_server, stop_server }

fn check_refused(ended: exec.RunResult, code: Int, reason: Str) {
  check(ended.code() == code, "the desk exits with {code}")
  check(ended.error.contains(reason), "it says: {reason}")
}

fn check_a_piped_users_file() {
  ended = exec.run(
    desk_command("--users /dev/stdin --data piped"),
    exec.Start { input_permit: exec.any_input() },
    timeout: 30s,
    input: io.read("users"),
  )
  check_refused(ended, 2, "the users file has to be an ordinary file")
}

fn check_a_mistyped_data_folder() {
  ended = exec.run(
    desk_command("--users users --data mistyped"),
    exec.Start { settings: [exec.EnvVar { name: "DATA_THERE", value: "1" }] },
    timeout: 30s,
  )
  check_refused(ended, 2, "DATA_THERE")
  check(not io.exists("mistyped"), "it doesn't make the folder")
}

fn check_a_port_in_use() {
  first = start_server("first", "100M")
  ended = exec.run(desk_command("--users users --data second"), timeout: 30s)
  check_refused(ended, 1, "the desk couldn't listen")
  stop_server(first)
}

fn main() {
  save_users()
  check_a_piped_users_file()
  check_a_mistyped_data_folder()
  check_a_port_in_use()
}
