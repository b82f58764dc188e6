// OPERATOR_TOKEN=SECRET rendezvous --listen HOST:PORT --data FOLDER
//
// Tells clients which node owns a key, and lets an operator drain nodes in steps. README.md has the
// protocol.
import cli
import net
import system
import server/config
import server/listener
import server/state_machine
import ./state { Engine, State }
import ./talk

data Options is cli.Cli {
  listen: net.Address,  // where clients connect
  data: cli.File,       // the folder that holds the saved state
}

fn serve(address: net.Address, tokens: config.Tokens) {
  has_listened = listener.serve(
    address.host,
    address.port,
    talk.options,
    port => Console.line("listening on {address.line_with_port(port)}"),
    connection => talk.handle_connection(edit connection, tokens),
    talk.send_goodbye,
  )
  if not has_listened { fail config.exit_error(1, "couldn't listen") }
}

fn main() {
  system.private_file_modes()  // so that this machine's other users can't read the hash's secret
  options = cli.read<Options>("rendezvous")
  tokens = config.token_from_env("OPERATOR_TOKEN", "operator")
  with Engine = state_machine.new() {
    state_machine.run(
      Engine,
      options.data.path(),
      State.new,
      config: state_machine.Config<state.Command> { may_grow: state.may_grow },
      execute: State.execute,
      look_up: State.look_up,
      serve: () => serve(options.listen, tokens),
    )
  }
}
