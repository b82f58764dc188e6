// Parses a line into a request. README.md describes the protocol.
import ./node_ids { Name, NodeId }
import ./plans { Budget, Target }
import ./refusal { Refusal }
import ./scoring { Weight }

const max_key_size = 1_024

pub type Request =
  | owner(key: List<u8>)
  | route(key: List<u8>)
  | auth(token: Text)
  | operator(OperatorRequest)

// These need a connection that has signed in.
pub type OperatorRequest =
  | init(Map<NodeId, Weight>)
  | nodes
  | track(keys: List<List<u8>>)
  | untrack(keys: List<List<u8>>)
  | drain(node: Name, to: Weight)
  | steps(after: Size)
  | plan(node: Name, target: Target)
  | planned
  | commit(number: Size)
  | committed(number: Size)
  | cancel(number: Size)
  | rename(name: Name, new_name: Name)

spec fn are_keys(words: [[u8]]) -> Bool {
  every word in words { word.size <= 1_024 }
}

spec fn is_copy_of(keys: [List<u8>], words: [[u8]]) -> Bool {
  keys.size == words.size and every i, key in keys { key == words[i] }
}

pub fn parse(line: [u8]) -> Request {
  // Every command reads a key in the same way, as the whole word.
  spec sent = line.words().list()
  claim if sent is ["OWNER", word] and word.size <= 1_024 {
    succeeds and result is :owner(key) and key == word
  }

  claim if sent is ["ROUTE", word] and word.size <= 1_024 {
    succeeds and result is :route(key) and key == word
  }

  claim if sent is ["TRACK", ..] and are_keys(sent[1..]) {
    succeeds and result is :operator(:track(keys)) and is_copy_of(keys, sent[1..])
  }

  claim if sent is ["UNTRACK", ..] and are_keys(sent[1..]) {
    succeeds and result is :operator(:untrack(keys)) and is_copy_of(keys, sent[1..])
  }

  // A key that's too long is refused, and never cut short.
  claim if sent is ["OWNER" | "ROUTE" | "TRACK" | "UNTRACK", ..] and not are_keys(sent[1..]) {
    fails
  }

  // A node is drained only by a line that names it and its new weight, or the plan to do so.
  claim if succeeds and result is :operator(:drain(node, to)) {
    sent is ["DRAIN", name, weight] and node.bytes == name and weight.parse_digits(10) == to
  }

  claim if succeeds and result is :operator(:commit(number)) {
    sent is ["COMMIT", word] and word.parse_digits(10) == number
  }

  claim if succeeds and result is :operator(:committed(number)) {
    sent is ["COMMITTED", word] and word.parse_digits(10) == number
  }

  // A rename has the line's two names, in that order.
  claim if succeeds and result is :operator(:rename(name, new_name)) {
    sent is ["RENAME", first, second] and name.bytes == first and new_name.bytes == second
  }

  words = line.words().list()
  match words {
    ["OWNER", key] => :owner(parse_key(key))
    ["ROUTE", key] => :route(parse_key(key))
    ["AUTH", token] => :auth(token.utf8() else fail Refusal.bad_token)
    ["INIT", ..] => :operator(:init(parse_weights(words[1..])))
    ["NODES"] => :operator(:nodes)
    ["TRACK", ..] => :operator(:track(words[1..].map(parse_key)))
    ["UNTRACK", ..] => :operator(:untrack(words[1..].map(parse_key)))
    ["DRAIN", node, to] => :operator(:drain(parse_name(node), parse_weight(to)))
    ["STEPS"] => :operator(:steps(0))
    ["STEPS", after] => :operator(:steps(parse_number(after)))
    ["PLAN", node, to] => :operator(:plan(parse_name(node), :weight(parse_weight(to))))
    ["PLAN", node, "MAX", n] => :operator(:plan(parse_name(node), :max_moved(parse_budget(n))))
    ["PLANNED"] => :operator(:planned)
    ["COMMIT", number] => :operator(:commit(parse_number(number)))
    ["COMMITTED", number] => :operator(:committed(parse_number(number)))
    ["CANCEL", number] => :operator(:cancel(parse_number(number)))
    ["RENAME", name, new_name] => :operator(:rename(parse_name(name), parse_name(new_name)))
    ["OWNER" | "AUTH" | "NODES" | "DRAIN" | "STEPS" | "RENAME", ..] => fail Refusal.bad_arguments
    ["ROUTE" | "PLAN" | "PLANNED" | "COMMIT" | "COMMITTED" | "CANCEL", ..] =>
      fail Refusal.bad_arguments
    else => fail Refusal.unknown_command
  }
}

fn parse_weights(nodes: [[u8]]) -> Map<NodeId, Weight> {
  var weights = Map<NodeId, Weight>()
  for node in nodes {
    (name_word, weight_word) = node.cut('=')
    id = NodeId(parse_name(name_word))
    if weights.has(id) { fail Refusal.duplicate_node }
    weights[id] = parse_weight(weight_word else fail Refusal.bad_weight)
  }

  weights
}

fn parse_key(word: [u8]) -> List<u8> {
  if word.size > max_key_size { fail Refusal.bad_key }
  copy word
}

fn parse_name(word: [u8]) -> Name {
  Name.of(word.utf8() else fail Refusal.bad_name) else fail Refusal.bad_name
}

fn parse_weight(word: [u8]) -> Weight {
  Weight.of(word.parse_digits(10) else fail Refusal.bad_weight) else fail Refusal.bad_weight
}

fn parse_number(word: [u8]) -> Size {
  Size.of(word.parse_digits(10) else fail Refusal.bad_arguments) else fail Refusal.bad_arguments
}

fn parse_budget(word: [u8]) -> Budget {
  Budget.of(parse_number(word)) else fail Refusal.bad_arguments
}
