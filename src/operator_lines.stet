// Reads an operator's lines, including those that it leaves behind when it disconnects, and sends
// its replies.
import tasks
import server/listener { Connection, EndReason }
import ./memory
import ./name_watch { Arrival, Renames }

const read_size = 16 << 10
pub const time_for_a_line = 30s

// The listener's waits that take a timeout also need a Notify and a test. Ours wait for nothing but
// input, so they pass this one, and a test that's never true.
const never_woken = tasks.Notify.new()

pub type OperatorLines {
  unread: List<u8> = [],   // taken from the connection, but not yet returned
  has_left: Bool = false,  // The connection is broken, so no reply can be sent.
}

pub fn OperatorLines.new() -> OperatorLines { OperatorLines {} }

// ## Reading

pub fn OperatorLines.next(edit self, edit connection: Connection) -> List<u8> {
  if not @has_left {
    connection.mark_idle()  // A shutdown doesn't wait for a connection that is between requests.
    @wait_for_line(edit connection) catch :aborted { @has_left = true }
  }

  var line = if @has_left { @next_left_behind(edit connection) } else { replace(edit @unread, []) }
  line.truncate(checked_size(line))
  line
}

// When unfinished lines hold too much memory, the listener ends the connections that have one,
// whoever's they are. So an operator's is collected here, and not in the listener's buffer.
fn OperatorLines.wait_for_line(edit self, edit connection: Connection) {
  if connection.buffered_size() == 0 { connection.fill_buffer() }
  deadline = Clock.monotonic() + time_for_a_line
  while not connection.buffered().has('\n') {
    @take_buffered(edit connection)
    _ = checked_size(@unread)
    time_left = deadline - Clock.monotonic()
    if connection.wait_for_input_or(never_woken, time_left, () => false) is not :input {
      fail EndReason.idle
    }
  }

  @unread.append(connection.read_until('\n', connection.buffered_size()))
}

// The listener reads no more from a broken connection, but Linux still has all that had arrived.
fn OperatorLines.next_left_behind(edit self, edit connection: Connection) -> List<u8> {
  if tasks.is_canceled() { fail EndReason.aborted }  // The time for a shutdown is up.
  @take_buffered(edit connection)
  loop {
    if @unread.find('\n') is some(end) {
      line = copy @unread[..end]
      @unread.remove_range(0, end + 1)
      return line
    }

    _ = checked_size(@unread)
    if Net.read_some(connection.socket, edit @unread, read_size) is not :ok(1..) {
      fail EndReason.aborted
    }
  }
}

fn OperatorLines.take_buffered(edit self, edit connection: Connection) {
  @unread.extend(connection.buffered())
  connection.skip(connection.buffered_size())
}

// A line may end in CR LF, and the CR isn't part of it.
fn checked_size(line: [u8]) -> Size {
  size = (line.strip_suffix("\r") else line).size
  if size > memory.max_operator_line_size { fail EndReason.too_long }
  size
}

// ## Replying

// Sends the reply at once, so that an operator sees each step's counts even if a slow step is
// queued behind it. Returns when the next line may have arrived. That takes a look before the reply
// leaves, since afterwards a quick operator may already have read it and sent more.
pub fn OperatorLines.send_reply(edit self, edit connection: Connection, reply: [u8]) -> Arrival {
  if @has_left { return :before_reply }
  has_more = read_ahead(edit connection) catch _ {
    @has_left = true
    return :before_reply
  }

  renames = Renames.count()
  connection.send_while_reading(reply, memory.max_input_during_reply) catch _ { @has_left = true }
  if has_more { return :before_reply }
  if @has_left or connection.buffered_size() > 0 { :during_reply(renames) } else { :after_reply }
}

// Takes in up to 64 KB that has arrived, and returns whether any input is waiting. Call it before
// each reply: if the operator has gone, the reply resets the connection, and some systems then drop
// what hasn't been read.
fn read_ahead(edit connection: Connection) -> Bool {
  connection.flush()  // Replies from before AUTH may have been held back.

  // Once a shutdown's time is up, this would fail, and the last reply wouldn't be sent.
  if not tasks.is_canceled() { _ = connection.wait_for(never_woken, 0s, () => false) }
  connection.buffered_size() > 0 or Net.peek(connection.socket) is not :quiet
}
