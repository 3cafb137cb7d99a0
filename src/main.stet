// A land registry's lodgement desk. README.md describes its protocol.
import cli

import net
import system
import server/config
import server/listener
import server/state_machine
import ./desk { Desk, Engine }
import ./talk
import ./users { Users }

data Options is cli.Cli {
  listen: net.Address,  // where conveyancers and examiners connect
  data: cli.File,       // the folder that holds the register
  users: cli.File,      // the file of names, roles and tokens
}

fn serve(address: net.Address, known: Users) {
  has_listened = listener.serve(
    address.host,
    address.port,
    talk.options,
    port => Console.line("listening on {address.line_with_port(port)}"),
    connection => talk.handle_connection(edit connection, known),
    talk.send_goodbye,
  )
  if not has_listened { fail config.exit_error(1, "the desk couldn't listen") }
}

fn main() {
  system.private_file_modes()  // so that this machine's other users can't read the register
  options = cli.read<Options>("lodgement-desk")
  known = users.load(options.users.path())
  with Engine = state_machine.new() {
    state_machine.run(
      Engine,
      options.data.path(),
      Desk.new,
      execute: Desk.execute,
      look_up: Desk.look_up,
      serve: () => serve(options.listen, known),
    )
  }
}
