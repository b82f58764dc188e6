// What each node is called now. Scores, steps and plans go by a node's id, so a new name moves no
// key, and a name that's handed on brings no keys or history with it.
import bytes { Bytes }
import ./fleet { Fleet }
import ./node_ids { Name, NodeId }

// A node that has never been renamed is called by its id.
pub type Names { pub readonly renamed: Map<NodeId, Name> }

pub Names is Bytes

pub fn Names.new() -> Names { Names { renamed: Map() } }

pub fn Names.name_of(self, node: NodeId) -> Name { @renamed.get(node) else Text(node) }

pub fn Names.node_called(self, name: Name, fleet: Fleet) -> NodeId? {
  claim if result is some(found) {
    fleet.weights.has(found) and @name_of(found) == name
  } else {
    every node, _ in fleet.weights { @name_of(node) != name }
  }

  for node, _ in fleet.weights {
    if @name_of(node) == name { return node }
  }

  none
}

pub fn Names.set(edit self, node: NodeId, name: Name) { @renamed[node] = name }

pub spec fn Names.are_unique(self, fleet: Fleet) -> Bool {
  every node, _ in fleet.weights {
    every other, _ in fleet.weights { other == node or @name_of(other) != @name_of(node) }
  }
}

pub fn Names.has_duplicate(self, fleet: Fleet) -> Bool {
  claim result or @are_unique(fleet)

  var holders = Map<Name, NodeId>()
  for node, _ in fleet.weights {
    invariant every seen, _ in fleet.weights {
      _rest.has(seen) or holders.get(@name_of(seen)) == seen
    }

    if holders.put(@name_of(node), node) is not none { return true }
  }

  false
}
