// Handles one connection. The state machine answers only once what it changed or read is on disk,
// so no reply reports something that a crash could undo.
import error
import net
import tasks
import server/auth_throttle
import server/config
import server/listener
import server/state_machine
import ./client_lines { ClientLines }
import ./memory
import ./name_watch { Arrival, NameWatch }
import ./operator
import ./operator_lines { OperatorLines }
import ./protocol
import ./refusal { Refusal }
import ./state { Answer, Command, Engine, Query, State, View }

pub fn options() -> listener.Options {
  listener.Options {
    idle_timeout: 10m,
    request_read_timeout: operator_lines.time_for_a_line,
    shutdown_timeout: 4s,
    files_per_connection: 0,
    memory_per_connection: memory.listener_share(),
    limits: tasks.Limits { cpu: :per_slice(5m) },  // This leaves time to count the largest step.
  }
}

// ## Who is at the other end

// A connection is a client's until it signs in. Each kind has its own way to read and to reply.
type Peer = client(ClientLines) | operator(OperatorLines)

fn Peer.next_line(edit self, edit connection: listener.Connection) -> List<u8> {
  match edit self {
    :client(_) => client_lines.next(edit connection)
    :operator(lines) => lines.next(edit connection)
  }
}

fn Peer.send_reply(edit self, edit connection: listener.Connection, reply: [u8]) -> Arrival {
  match edit self {
    :client(lines) => lines.send_reply(edit connection, reply)
    :operator(lines) => lines.send_reply(edit connection, reply)
  }
}

// ## Answering each line

spec fn is_error(sent: [u8]) -> Bool {
  sent == "ERR outcome_unknown\n" or any reason: Refusal { sent == "ERR {reason.name}\n" }
}

spec fn is_reply_to(request: protocol.Request, sent: [u8]) -> Bool {
  match request {
    :owner(key) => last owner_reply(asked) returned reply and asked == key and sent == "{reply}\n"
    :route(key) => last route_reply(asked) returned reply and asked == key and sent == "{reply}\n"
    :auth(_) => sent == "OK\n"
    :operator(wanted) => last operator.respond(asked, _) returned reply
      and identical(asked, wanted)
      and sent == "{reply}\n"
  }
}

spec fn has_signed_in() -> Bool { auth_throttle.verify_token_text returned :valid(_) }

spec fn is_as_read(line: [u8]) -> Bool {
  last listener.Connection.read_line returned received and line == received
}

spec fn may_send(sent: [u8]) -> Bool {
  is_error(sent)
    or (last Peer.next_line returned line
      and (has_signed_in() or is_as_read(line))
      and protocol.parse(line) returns request
      and is_reply_to(request, sent))
}

pub fn handle_connection(edit connection: listener.Connection, tokens: config.Tokens) {
  // Only a connection that has given the operator's token can change anything.
  claim before state_machine.execute { auth_throttle.verify_token_text returned :valid(_) }

  // Whatever is sent is an error, or the reply to the very request in the line that was just read.
  // For a client, that's the line just as the listener returned it. An operator's is put together
  // by operator_lines.stet, which is only tested.
  claim before listener.Connection.send(_, sent) { may_send(sent) }
  claim before listener.Connection.send_while_reading(_, sent, _) { may_send(sent) }

  // Nothing is logged unless the state machine has failed.
  claim before log_failure { state_machine.execute failed or state_machine.look_up failed }

  var peer = Peer.client(ClientLines.new()), watch = NameWatch.new()
  var arrival = Arrival.after_reply  // The first line is behind no other.
  loop {
    // Only the token makes a peer an operator.
    invariant peer is :client(_) or has_signed_in()

    line = peer.next_line(edit connection)
    watch.note_line(arrival)
    reply: Text = {
      memory.check_room_to_parse(line)
      match protocol.parse(line) {
        :owner(key) => owner_reply(key)
        :route(key) => route_reply(key)
        :auth(token) => {
          sign_in(connection.socket, token, tokens)
          if peer is :client(_) { peer = :operator(OperatorLines.new()) }
          "OK"
        }
        :operator(request) => {
          if peer is :client(_) { fail Refusal.not_operator }
          operator.respond(request, edit watch)
        }
      }
    } catch e {
      match e {
        Refusal(reason) if reason.ends_connection() => return connection.send("ERR {reason.name}\n")
        Refusal(reason) => "ERR {reason.name}"
        error.Error(failure) => {
          log_failure(failure)
          if failure.had_no_effect() { "ERR try_later" } else { "ERR outcome_unknown" }
        }
      }
    }

    arrival = peer.send_reply(edit connection, "{reply}\n")
  }
}

fn owner_reply(key: List<u8>) -> Text {
  claim if succeeds {
    any state_machine.look_up<State, Command, Query, Answer, Refusal, View>(
      _, query,
    ) returned :owner(node) {
      query == :owner(key) and result == "OK {node}"
    }
  }

  :owner(node) = state_machine.look_up(Engine, :owner(key)) else fail Refusal.no_fleet
  "OK {node}"
}

// Both nodes come from one query, so a commit can't get in between them.
fn route_reply(key: List<u8>) -> Text {
  claim if succeeds {
    any state_machine.look_up<State, Command, Query, Answer, Refusal, View>(
      _, query,
    ) returned :route(owner, next) {
      query == :route(key)
        and if next is some(node) { result == "OK {owner} {node}" } else { result == "OK {owner}" }
    }
  }

  :route(owner, next) = state_machine.look_up(Engine, :route(key)) else fail Refusal.no_fleet
  if next is some(node) { "OK {owner} {node}" } else { "OK {owner}" }
}

pub fn log_failure(failure: error.Error) uses Log {
  Log.line("can't carry out a request: {failure}")
}

pub fn send_goodbye(socket: net.Conn, reason: listener.EndReason) uses Net.write {
  match reason {
    :full => _ = Net.write(socket, "ERR try_later\n")
    :too_long => _ = Net.write(socket, "ERR line_too_long\n")
    :draining | :idle | :stopped(_) | :closed | :aborted => {}
  }
}

// A token has to be one word, on a line that a client may send before it has signed in.
pub fn can_send_token(token: Str) -> Bool {
  line = "AUTH {token}"
  line.size <= memory.max_client_line_size
    and (protocol.parse(line) catch _ { return false }) == :auth(token)
}

fn sign_in(socket: net.Conn, token: Str, tokens: config.Tokens) {
  match auth_throttle.verify_token_text(socket, token, tokens) {
    :valid(_) => {}
    :invalid => fail Refusal.bad_token
    :try_later => fail Refusal.try_later
  }
}
