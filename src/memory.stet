// Near the memory limit, the runtime stops a task that needs more, and its connection is reset with
// no reply. So strangers get a bounded share, and an operator's large jobs are refused if they
// don't fit beside it.
import cores
import runtime
import serving
import tasks
import server/config
import ./refusal { Refusal }

// ## Each connection's share

pub const max_client_line_size = 2 << 10
pub const max_operator_line_size = 128 << 10  // The largest fleet fits in one INIT.

// By itself, the listener would hold back 64 KB of a client's replies.
pub const max_held_back_size = 2 << 10

// While a reply waits for an operator to read it, this much of the operator's input is taken in.
pub const max_input_during_reply = 2 << 10

// A connection holds this much once it has sent the longest lines that a stranger may.
const per_connection = 64 << 10

// This holds a million tracked keys, the largest fleet and a few operators' longest lines.
const megabytes_for_state = 36

// Connections get under a third of the rest, which at 128 MB leaves room to count a plan.
const connections_per_megabyte = 5
const min_connections = 20

// The listener admits as many connections of this size as fit in half of the limit. Giving it a
// number instead would lose the few places that it keeps for new addresses.
pub fn listener_share() -> Int {
  limit = runtime.read(:memory_limit) else return per_connection
  limit / 2 / connections_within(limit >> 20)
}

fn connections_within(megabytes: Int) -> Int {
  max((megabytes - megabytes_for_state) * connections_per_megabyte, min_connections)
}

expect [16, 40, 80, 128].map(connections_within) == [20, 20, 220, 460]

// ## Two measures of room

// Measures what lasts, which is mostly the saved state, and leaves out what connections hold.
fn fits_beside_state(bytes: Int) -> Bool { config.has_memory_for_growth(bytes) }

// Measures all that's in use, so strangers can change the answer at any time.
fn fits_right_now(bytes: Int) -> Bool {
  if bytes <= per_connection { return true }  // The runtime always allows this much.
  limit = runtime.read(:memory_limit) else return true
  used = runtime.read(:memory) else return true
  bytes <= serving.may_hold(used, limit)
}

// ## An operator's large jobs

// Each word of a line becomes a value of its own, which is then copied to the state machine.
const memory_per_word = 112
const memory_per_byte = 3

pub fn check_room_to_parse(line: [u8]) {
  if line.size <= max_client_line_size { return }  // It fits in any connection's share.
  bytes = line.words().count() * memory_per_word + line.size * memory_per_byte
  if not fits_right_now(bytes) { fail Refusal.try_later }
}

// A listing is built from its rows, and then copied to be sent.
const listing_bytes_per_row = 320

pub fn check_room_to_list(rows: Size) {
  if not fits_right_now(rows * listing_bytes_per_row) { fail Refusal.try_later }
}

// If the tracked keys filled the memory, no node could be drained. So TRACK leaves room for a
// count, even if the set of keys then doubles its own room.
const spare_bytes_per_key = 32

pub fn check_room_to_track(total_keys: Int) {
  if not fits_beside_state(total_keys * spare_bytes_per_key) { fail Refusal.try_later }
}

// A step is counted on a copy of the keys, and a plan also notes how the node holds each of them.
pub table Count | bytes_per_key: Int {
  step          | 8
  plan          | 16
}

// The room that TRACK left can be lost in two ways, and each measure sees one: a restart with a
// lower limit, and strangers. A copy that didn't fit would leave no room for clients.
pub fn check_room_to_count(count: Count, keys: Size) {
  bytes = keys * count.bytes_per_key
  if not (fits_beside_state(bytes) and fits_right_now(bytes)) { fail Refusal.try_later }
}

// Runs a count on another thread. Strangers may take its room at any time, so it runs in a task of
// its own, which can be stopped without its caller.
pub fn compute_if_room<R: Copy + Owned>(
  count: pure fn() -> R fails Refusal allowing tasks.Pauses,
) -> R {
  counted = tasks.isolated(() => cores.compute(count)) catch tasks.StopReport(report) {
    if report.reason is :panic | :cpu { panic("a count was stopped") }
    none
  }

  counted else fail Refusal.try_later
}
