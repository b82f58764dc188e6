// A connection's requests are read one at a time, so one that's sent behind others joins the line
// long after it reached the server. This notices the renames that get ahead of it meanwhile.
import ./node_ids { Name }
import ./refusal { Refusal }

const max_remembered = 1_000

// ## All connections' renames

// It needn't be saved, since no connection outlives the process.
pub shared port Renames = RenameLog { count, names_since, add }

pub type RenameLog { total: Size = 0, latest: Deque<(Name, Name)> = Deque() }

pub fn RenameLog.new() -> RenameLog { RenameLog {} }

fn RenameLog.count(self) -> Size { @total }

// Returns the old and new names of all but the first `seen` renames, unless some are forgotten.
fn RenameLog.names_since(self, seen: Size) -> Set<Name>? {
  first = @latest.size - (@total - seen)
  if first < 0 { return none }
  var names = Set<Name>()
  for i in first..@latest.size { names.extend([@latest[i].0, @latest[i].1]) }
  names
}

fn RenameLog.add(edit self, name: Name, new_name: Name) {
  @total += 1
  @latest.push_back((name, new_name))
  if @latest.size > max_remembered { _ = @latest.pop_front() }
}

// A rename that may be taking effect. If it's neither logged nor withdrawn, its outcome is unknown,
// so it's logged when it's dropped. That happens even if its task is stopped.
pub unique type Renaming { name: Name, new_name: Name } cleanup Renames.add(name, new_name)

pub fn Renaming.new(name: Name, new_name: Name) -> Renaming { Renaming { name, new_name } }

fn Renaming.log(take self) {
  Renames.add(@name, @new_name)
  @cancel_cleanup()
}

pub fn Renaming.withdraw(take self) { @cancel_cleanup() }

// ## One connection's

// When a line may have begun to arrive, compared with the reply to the line before it.
pub type Arrival =
  | before_reply
  | during_reply(renames: Size)  // how many renames had been logged when the reply began
  | after_reply

pub type NameWatch {
  seen: Size,                   // how many of the log's renames `doubted` covers
  doubted: Set<Name>? = Set(),  // If it's none, every name is in doubt.
  is_behind: Bool = false,      // The request may have been sent before the last reply was.
}

pub fn NameWatch.new() -> NameWatch { NameWatch { seen: Renames.count() } }

// A request is behind another unless it arrived after that one's reply. The watch goes back to the
// last moment when none of the connection's input was waiting.
pub fn NameWatch.note_line(edit self, arrival: Arrival) {
  match arrival {
    :before_reply => @is_behind = true
    :during_reply(renames) => self = NameWatch { seen: renames, is_behind: true }
    :after_reply => self = NameWatch.new()
  }
}

// Refuses a request if one of its names may no longer mean what it did. Call it in the request's
// turn, so that no rename can follow it. A request that isn't behind another joined the line as it
// arrived, so only earlier renames are ahead of it.
pub fn NameWatch.check(edit self, names: [Name]) {
  changed = Renames.names_since(@seen)
  @seen = Renames.count()
  @doubted = if @doubted is some(before) and changed is some(more) {
    before.union(more)
  } else {
    none
  }

  if not @is_behind { return }

  edit doubted = @doubted else fail Refusal.name_changed
  if names.any(name => doubted.has(name)) {
    doubted.extend(names)  // The requests behind a RENAME may rely on it, by either name.
    fail Refusal.name_changed
  }
}

// Logs the connection's own rename, which its later requests are meant to see.
pub fn NameWatch.log_own(edit self, take renaming: Renaming) {
  if edit @doubted is some(doubted) {
    for name in [renaming.name, renaming.new_name] { doubted.swap_remove(name) }
  }

  renaming.log()
  @seen += 1
}
