// A land registry's lodgement desk. README.md describes its protocol.
import cli
import net
import system
import server/config
import server/listener
import server/state_machine
import ./desk { Command, Desk, Engine }
import ./talk
import ./tray { ConnectionLimit, Tray }
import ./users { Users }

// Requests have one way to the register, so none can skip the checks in `handle_connection`.
claim never uses tray.Seat.hand_in except [talk.handle_connection]
claim never uses Tray.add_slip except [tray.Seat.hand_in]
claim never uses state_machine.call_all except [tray.run_clerk]
claim never uses state_machine.execute
claim never uses state_machine.look_up

type CaveatTerm = Duration where 1s <= it <= 876_000h, "has to be from a second to a century"

data Options is cli.Cli {
  listen: net.Address,                        // where conveyancers and examiners connect
  data: cli.File,                             // the folder that holds the register
  users: cli.File,                            // the file of names, roles and tokens
  caveat_term: CaveatTerm = 2_160h,           // how long a new caveat stands
  connections_per_user: ConnectionLimit = 8,  // how many one user may have signed in at once
}

fn serve(address: net.Address, known: Users, caveat_term: Duration) {
  has_listened = listener.serve(
    address.host,
    address.port,
    talk.options,
    port => Console.line("listening on {address.line_with_port(port)}"),
    connection => talk.handle_connection(edit connection, known, caveat_term),
    talk.send_goodbye,
    background: tray.run_clerk,
  )
  if not has_listened { fail config.exit_error(1, "the desk couldn't listen") }
}

fn main() {
  system.private_file_modes()  // so that this machine's other users can't read the register
  options = cli.read<Options>("lodgement-desk")
  known = users.load(options.users.path())
  with Engine = state_machine.new(), Tray = tray.new(options.connections_per_user) {
    state_machine.run(
      Engine,
      options.data.path(),
      Desk.new,
      state_machine.Config<Command> { may_grow: Command.may_grow },
      execute: Desk.execute,
      look_up: Desk.look_up,
      precheck: Desk.precheck,
      serve: () => serve(options.listen, known, options.caveat_term),
    )
  }
}
