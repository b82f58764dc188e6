// Reads the lines of a connection that hasn't signed in, and sends its replies.
import server/listener { Connection }
import ./memory
import ./name_watch { Arrival }

pub type ClientLines {
  held_back_size: Int = 0,  // the bytes of replies that the listener may not have sent yet
}

pub fn ClientLines.new() -> ClientLines { ClientLines {} }

pub fn next(edit connection: Connection) -> List<u8> {
  connection.mark_idle()  // A shutdown doesn't wait for a connection that is between requests.
  connection.read_line(memory.max_client_line_size)
}

// Returns when the next line may have arrived.
pub fn ClientLines.send_reply(edit self, edit connection: Connection, reply: [u8]) -> Arrival {
  connection.send(reply)
  @held_back_size += reply.size
  if @held_back_size >= memory.max_held_back_size {
    connection.flush()
    @held_back_size = 0
  }

  // An AUTH and a DRAIN may already be waiting, and a rename could get ahead of them. Looking for
  // more input would slow clients down, so assume that there is some.
  :before_reply
}
