// What each node is called now. Scores, steps and plans go by a node's id, so a new name moves no
// key, and a name that's handed on brings no keys or history with it.
import bytes { Bytes }
import ./fleet { Fleet, Name, NodeId }

// A node that has never been renamed is called by its id.
pub type Names { pub readonly renamed: Map<NodeId, Name> }

pub Names is Bytes

pub fn Names.new() -> Names { Names { renamed: Map() } }

pub fn Names.name_of(self, node: NodeId) -> Name { @renamed.get(node) else Text(node) }

pub fn Names.node_called(self, name: Name, fleet: Fleet) -> NodeId? {
  for node, _ in fleet.weights {
    if @name_of(node) == name { return node }
  }

  none
}

pub fn Names.set(edit self, node: NodeId, name: Name) { @renamed[node] = name }

pub fn Names.has_duplicate(self, fleet: Fleet) -> Bool {
  var seen = Set<Name>()
  for node, _ in fleet.weights {
    if not seen.add(@name_of(node)) { return true }
  }

  false
}
