// Near the memory limit, the runtime stops a task that needs more, and its connection is reset with
// no reply. So strangers get a bounded share, and an operator's large jobs are refused if they
// don't fit beside it.
import cores
import runtime
import serving
import tasks
import ./refusal { Refusal }

// A connection holds this much once it has sent the longest lines that a stranger may.
const per_connection = 64 << 10

// This holds a million tracked keys, the largest fleet and a few operators' longest lines.
const megabytes_for_state = 36

// Connections get under a third of the rest, which at 128 MB leaves room to count a plan.
const connections_per_megabyte = 5
const min_connections = 20

// The listener admits as many connections of this size as fit in half of the limit. Giving it a
// number instead would lose the few places that it keeps for new addresses.
pub fn listener_share() -> Int {
  limit = runtime.read(:memory_limit) else return per_connection
  limit / 2 / connections_within(limit >> 20)
}

fn connections_within(megabytes: Int) -> Int {
  max((megabytes - megabytes_for_state) * connections_per_megabyte, min_connections)
}

expect [16, 40, 80, 128].map(connections_within) == [20, 20, 220, 460]

// Unlike `config.has_memory_for_growth`, this counts what the other connections hold.
pub fn check_room(bytes: Int) {
  if bytes <= per_connection { return }  // The runtime always allows this much.
  limit = runtime.read(:memory_limit) else return
  used = runtime.read(:memory) else return
  if bytes > serving.may_hold(used, limit) { fail Refusal.try_later }
}

// Runs a count on another thread. Strangers may take its room at any time, so it runs in a task of
// its own, which can be stopped without its caller.
pub fn compute_if_room<R: Copy + Owned>(
  count: pure fn() -> R fails Refusal allowing tasks.Pauses,
) -> R {
  counted = tasks.isolated(() => cores.compute(count)) catch tasks.StopReport(report) {
    if report.reason is :panic | :cpu { panic("a count was stopped") }
    none
  }

  counted else fail Refusal.try_later
}
