// Handles one connection. The state machine answers only once what it changed or read is on disk,
// so no reply reports something that a crash could undo.
import error
import net
import server/listener
import server/state_machine
import ./fleet { Fleet }
import ./protocol { Request }
import ./refusal { Refusal }
import ./state { Engine }

const max_line_size = 128 << 10  // The largest fleet fits in one INIT.

pub const options: listener.Options = listener.Options {
  idle_timeout: 10m,
  request_read_timeout: 30s,
  shutdown_timeout: 4s,
  files_per_connection: 0,
}

pub fn handle_connection(edit connection: listener.Connection) {
  loop {
    connection.mark_idle()  // A shutdown doesn't wait for a connection that is between requests.
    line = connection.read_line(max_line_size)
    reply = respond(protocol.parse(line)) catch e {
      match e {
        // The client may be speaking another protocol, so its later lines mustn't run as commands.
        Refusal(:unknown_command) => return connection.send("ERR unknown_command\n")
        Refusal(reason) => "ERR {reason.name}"
        error.Error(failure) => {
          Log.line("can't carry out a request: {failure}")
          if failure.had_no_effect() { "ERR try_later" } else { "ERR outcome_unknown" }
        }
      }
    }

    connection.send("{reply}\n")
  }
}

pub fn send_goodbye(socket: net.Conn, reason: listener.EndReason) {
  match reason {
    :full => _ = Net.write(socket, "ERR try_later\n")
    :too_long => _ = Net.write(socket, "ERR line_too_long\n")
    :draining | :idle | :stopped(_) | :closed | :aborted => {}
  }
}

fn respond(request: Request) -> Text {
  match request {
    :init(weights) => {
      _ = state_machine.execute(Engine, :init(Fleet.new(weights)))
      "OK"
    }
    :nodes => {
      :fleet(fleet) = state_machine.look_up(Engine, :fleet) else fail Refusal.no_fleet
      listing(fleet.weights.map((name, weight) => "{name} {weight}"))
    }
  }
}

fn listing(rows: [Text]) -> Text {
  var reply = "OK {rows.size}"
  for row in rows { reply.add("\n{row}") }
  reply
}
