// Reads an operator's lines.
import tasks
import server/listener

pub const max_size = 128 << 10  // The largest fleet fits in one INIT.
pub const time_for_a_line = 30s

const never_woken = tasks.Notify.new()

// When unfinished lines hold too much memory, the listener ends the connections that have one,
// whoever's they are. So an operator's is collected here, and not in the listener's buffer.
pub fn next(edit connection: listener.Connection) -> List<u8> {
  if connection.buffered_size() == 0 { connection.fill_buffer() }
  deadline = Clock.monotonic() + time_for_a_line
  var line = List<u8>()
  while not connection.buffered().has('\n') {
    line.extend(connection.buffered())
    connection.skip(connection.buffered_size())
    _ = checked_size(line)
    time_left = deadline - Clock.monotonic()
    if connection.wait_for_input_or(never_woken, time_left, () => false) is not :input {
      fail listener.EndReason.idle
    }
  }

  line.append(connection.read_until('\n', connection.buffered_size()))
  line.truncate(checked_size(line))
  line
}

// A line may end in CR LF, and the CR isn't part of it.
fn checked_size(line: [u8]) -> Size {
  size = (line.strip_suffix("\r") else line).size
  if size > max_size { fail listener.EndReason.too_long }
  size
}
