// OPERATOR_TOKEN=SECRET rendezvous --listen HOST:PORT --data FOLDER
//
// Tells clients which node owns a key, and lets an operator drain nodes in steps. README.md has the
// protocol.
import cli
import net
import semaphore
import settings
import system
import server/auth_throttle
import server/config
import server/listener
import server/state_machine
import ./name_watch { RenameLog }
import ./refusal { Refusal }
import ./state { Answer, Command, Engine, Query, State, View }
import ./talk
import ./turns

data Options is cli.Cli {
  listen: net.Address,  // where clients connect
  data: cli.File,       // the folder that holds the saved state
}

// There's no way around the claims on `handle_connection`, which say who may make a change and
// what's sent.
claim never uses state_machine.execute except [talk.handle_connection]
claim never uses state_machine.call_all except [state_machine.execute, state_machine.look_up]
claim never uses listener.Connection.send except [talk.handle_connection]
claim never uses listener.Connection.send_while_reading except [talk.handle_connection]

claim never uses network except [
  talk.send_goodbye,
  auth_throttle.verify_token_text,
  listener.serve,
  Net.peek,
  Net.read_some,
  listener.Connection.read_line,
  listener.Connection.read_until,
  listener.Connection.fill_buffer,
  listener.Connection.wait_for,
  listener.Connection.wait_for_input_or,
  listener.Connection.send,
  listener.Connection.send_while_reading,
  listener.Connection.flush,
]

claim never uses files except [state_machine.run, system.private_file_modes]

// The keys are copied and counted within one turn, so there's only ever one such copy.
claim before turns.count_step inside semaphore.with_permit {
  state_machine.look_up<State, Command, Query, Answer, Refusal, View> returned :basis(_)
}

claim before turns.count_plan inside semaphore.with_permit {
  state_machine.look_up<State, Command, Query, Answer, Refusal, View> returned :basis(_)
}

fn announce(address: net.Address, port: Int) {
  Console.line("listening on {address.line_with_port(port)}")
}

fn serve(address: net.Address, tokens: config.Tokens) {
  // This is where the token arrives and the hash's secret is made, and neither may be logged. Our
  // code writes just two kinds of line, and the libraries write their own.
  claim never uses Stdout except [announce]
  claim never uses Log except [
    talk.log_failure,
    auth_throttle.verify_token_text,
    listener.serve,
    listener.Connection.send,
    listener.Connection.send_while_reading,
  ]

  has_listened = listener.serve(
    address.host,
    address.port,
    talk.options(),
    port => announce(address, port),
    connection => talk.handle_connection(edit connection, tokens),
    talk.send_goodbye,
  )
  if not has_listened { fail config.exit_error(1, "couldn't listen") }
}

fn read_token() -> config.Tokens {
  tokens = config.token_from_env("OPERATOR_TOKEN", "operator")
  token = settings.secret("OPERATOR_TOKEN") else panic("it has just been read")
  if not talk.can_send_token(token.expose()) {
    fail config.exit_error(2, "OPERATOR_TOKEN has to be one word of up to 2,043 bytes")
  }

  tokens
}

fn main() {
  system.private_file_modes()  // so that this machine's other users can't read the hash's secret
  options = cli.read<Options>("rendezvous")
  tokens = read_token()
  with Engine = state_machine.new(),
      turns.Turns = semaphore.Semaphore.new(1),
      name_watch.Renames = RenameLog.new() {
    state_machine.run(
      Engine,
      options.data.path(),
      State.new,
      config: state_machine.Config<state.Command> { may_grow: state.may_grow },
      execute: State.execute,
      look_up: State.look_up,
      serve: () => serve(options.listen, tokens),
    )
  }
}
