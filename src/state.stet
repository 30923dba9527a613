// The stored data, and the rules that every change to it has to pass.
import server/saved_state { Tx }
import server/store
import ./hierarchy { Node }

// The name of the node's Kind, and its code.
pub type NodeKey = (Text, Text)

pub data NodeIndexes { parent: store.Index<NodeKey> }

pub NodeIndexes is store.Indexes<NodeKey, Node> {
  fn add_keys(edit self, key: NodeKey, node: Node) {
    if node.parent is some(parent) { @parent.add((key.0, parent)) }
  }
}

pub type State {
  pub nodes: store.Table<NodeKey, Node, store.InMemory, NodeIndexes> = store.Table(),
}

pub State is store.Tables

pub const database = saved_state.Database<State>.new()

pub State is saved_state.Stored {
  keeps_members = true

  fn rules(before: State, after: State, edit tx: Tx) {
    // A new table won't compile until it's listed here.
    State { nodes } = after

    parents_exist = nodes.all_changes(before.nodes, (key, _, changed) => match changed {
      some(node) => node.parent is not some(parent) or nodes.has((key.0, parent))
      none => nodes.count_by(it => it.parent, key) == 0
    })

    tx.guard_rule("every node's parent exists", parents_exist)
  }
}
