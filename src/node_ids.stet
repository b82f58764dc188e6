// The two ways to refer to a node. names.stet has what each node is called now.

pub const max_name_size = 64

const name_bytes =
  ascii_set_where(c => c is 'a'..='z' | 'A'..='Z' | '0'..='9' | '.' | ':' | '-' | '_')

fn is_name(text: Str) -> Bool {
  1 <= text.size <= max_name_size and text.bytes.all(c => name_bytes.has(c))
}

// What requests and replies call a node.
pub type Name = Text where is_name(it)

// What a node is scored and saved by. It's the name that INIT gave the node, and it never changes.
pub type NodeId = distinct Text where is_name(Str(it))
