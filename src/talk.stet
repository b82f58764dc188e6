// Handles one connection. The state machine answers only once what it changed or read is on disk,
// so no reply reports something that a crash could undo.
import error
import net
import tasks
import server/auth_throttle
import server/config
import server/listener
import server/state_machine
import ./memory
import ./name_watch { Arrival, NameWatch, Renames }
import ./operator
import ./operator_lines { OperatorLines }
import ./protocol
import ./refusal { Refusal }
import ./state { Answer, Command, Engine, Query, State, View }

pub fn options() -> listener.Options {
  listener.Options {
    idle_timeout: 10m,
    request_read_timeout: operator_lines.time_for_a_line,
    shutdown_timeout: 4s,
    files_per_connection: 0,
    memory_per_connection: memory.listener_share(),
    limits: tasks.Limits { cpu: :per_slice(5m) },  // This leaves time to count the largest step.
  }
}

spec fn is_error(sent: [u8]) -> Bool {
  sent == "ERR outcome_unknown\n" or any reason: Refusal { sent == "ERR {reason.name}\n" }
}

spec fn is_reply_to(request: protocol.Request, sent: [u8]) -> Bool {
  match request {
    :owner(key) => last owner_reply(asked) returned reply and asked == key and sent == "{reply}\n"
    :route(key) => last route_reply(asked) returned reply and asked == key and sent == "{reply}\n"
    :auth(_) => sent == "OK\n"
    :operator(wanted) => last operator.respond(asked, _) returned reply
      and identical(asked, wanted)
      and sent == "{reply}\n"
  }
}

spec fn may_send(sent: [u8]) -> Bool {
  is_error(sent)
    or (last next_line returned line
      and protocol.parse(line) returns request
      and is_reply_to(request, sent))
}

pub fn handle_connection(edit connection: listener.Connection, tokens: config.Tokens) {
  // Only a connection that has given the operator's token can change anything.
  claim before state_machine.execute { auth_throttle.verify_token_text returned :valid(_) }

  // Whatever is sent is an error, or the reply to the very request in the line that was just read.
  claim before listener.Connection.send(_, sent) { may_send(sent) }
  claim before listener.Connection.send_while_reading(_, sent, _) { may_send(sent) }

  // Nothing is logged unless the state machine has failed.
  claim before log_failure { state_machine.execute failed or state_machine.look_up failed }

  var is_operator = false, held_back_size = 0, watch = NameWatch.new()
  var lines = OperatorLines.new()
  var arrival = Arrival.after_reply  // The first line is behind no other.
  loop {
    // A shutdown doesn't wait for a connection that is between requests.
    if not lines.has_left { connection.mark_idle() }
    line = next_line(edit connection, edit lines, is_operator)
    watch.note_line(arrival)
    reply: Text = {
      memory.check_room_to_parse(line)
      match protocol.parse(line) {
        :owner(key) => owner_reply(key)
        :route(key) => route_reply(key)
        :auth(token) => {
          sign_in(connection.socket, token, tokens)
          is_operator = true
          "OK"
        }
        :operator(request) => {
          if not is_operator { fail Refusal.not_operator }
          operator.respond(request, edit watch)
        }
      }
    } catch e {
      match e {
        Refusal(reason) if reason.ends_connection() => return connection.send("ERR {reason.name}\n")
        Refusal(reason) => "ERR {reason.name}"
        error.Error(failure) => {
          log_failure(failure)
          if failure.had_no_effect() { "ERR try_later" } else { "ERR outcome_unknown" }
        }
      }
    }

    if is_operator {
      arrival = reply_to_operator(edit connection, edit lines, "{reply}\n")
      continue
    }

    // Finding out would slow clients down, and a client may yet sign in.
    arrival = :before_reply
    connection.send("{reply}\n")
    held_back_size += reply.size + 1
    if held_back_size >= memory.max_held_back_size {
      connection.flush()
      held_back_size = 0
    }
  }
}

pub fn next_line(
  edit connection: listener.Connection,
  edit lines: OperatorLines,
  is_operator: Bool,
) -> List<u8> {
  if is_operator {
    lines.next(edit connection)
  } else {
    connection.read_line(memory.max_client_line_size)
  }
}

// An operator sees each step's counts at once, even if a slow step is queued behind it. Its next
// request is behind this one if any of it came before the reply left. Looking for it afterwards
// wouldn't do, since a quick operator may have read the reply by then.
fn reply_to_operator(
  edit connection: listener.Connection,
  edit lines: OperatorLines,
  reply: [u8],
) -> Arrival {
  if lines.has_left { return :before_reply }
  var arrival = Arrival.before_reply
  {
    connection.flush()
    if not operator_lines.read_ahead(edit connection) { arrival = :during_reply(Renames.count()) }
    connection.send_while_reading(reply, memory.max_input_during_reply)
    if arrival is :during_reply(_) and connection.buffered_size() == 0 { arrival = :after_reply }
  } catch _ {
    lines.note_left()
  }

  arrival
}

fn owner_reply(key: List<u8>) -> Text {
  claim if succeeds {
    any state_machine.look_up<State, Command, Query, Answer, Refusal, View>(
      _, query,
    ) returned :owner(node) {
      query == :owner(key) and result == "OK {node}"
    }
  }

  :owner(node) = state_machine.look_up(Engine, :owner(key)) else fail Refusal.no_fleet
  "OK {node}"
}

// Both nodes come from one query, so a commit can't get in between them.
fn route_reply(key: List<u8>) -> Text {
  claim if succeeds {
    any state_machine.look_up<State, Command, Query, Answer, Refusal, View>(
      _, query,
    ) returned :route(owner, next) {
      query == :route(key)
        and if next is some(node) { result == "OK {owner} {node}" } else { result == "OK {owner}" }
    }
  }

  :route(owner, next) = state_machine.look_up(Engine, :route(key)) else fail Refusal.no_fleet
  if next is some(node) { "OK {owner} {node}" } else { "OK {owner}" }
}

pub fn log_failure(failure: error.Error) uses Log {
  Log.line("can't carry out a request: {failure}")
}

pub fn send_goodbye(socket: net.Conn, reason: listener.EndReason) uses Net.write {
  match reason {
    :full => _ = Net.write(socket, "ERR try_later\n")
    :too_long => _ = Net.write(socket, "ERR line_too_long\n")
    :draining | :idle | :stopped(_) | :closed | :aborted => {}
  }
}

// A token has to be one word, on a line that a client may send before it has signed in.
pub fn can_send_token(token: Str) -> Bool {
  line = "AUTH {token}"
  line.size <= memory.max_client_line_size
    and (protocol.parse(line) catch _ { return false }) == :auth(token)
}

fn sign_in(socket: net.Conn, token: Str, tokens: config.Tokens) {
  match auth_throttle.verify_token_text(socket, token, tokens) {
    :valid(_) => {}
    :invalid => fail Refusal.bad_token
    :try_later => fail Refusal.try_later
  }
}
