// The nodes and their weights.
import bytes { Bytes }
import ./refusal { Refusal }
import ./scoring { Weight }

pub const max_nodes = 1_000
pub const max_name_size = 64

const name_bytes =
  ascii_set_where(c => c is 'a'..='z' | 'A'..='Z' | '0'..='9' | '.' | ':' | '-' | '_')

pub type Name = Text where 1 <= it.size <= max_name_size and it.bytes.all(c => name_bytes.has(c))

pub type Fleet { pub readonly weights: Map<Name, Weight> }
  // There's always a live node to own the keys.
  claim any _, weight in @weights { weight > 0 }

pub Fleet is Bytes

pub fn Fleet.new(take weights: Map<Name, Weight>) -> Fleet {
  claim succeeds == (weights.size <= max_nodes and any _, weight in weights { weight > 0 })

  if weights.size > max_nodes { fail Refusal.too_many_nodes }
  if not weights.any((_, weight) => weight > 0) { fail Refusal.no_live_node }
  Fleet { weights }
}
