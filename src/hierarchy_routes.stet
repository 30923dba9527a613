// The routes by which analysts define occupations, regions and employers.
import error
import json { Json }
import server/http { Request, Response }
import server/verbs { Verbs }
import ./access { Analyst }
import ./hierarchy { Code, Kind, Name, Node, max_levels }
import ./limits { Batch, NewName }
import ./paging { Page, Wanted }
import ./state { database, NodeKey, State }

pub fn add_routes(edit router: http.Router<Text>) {
  router.read("GET /hierarchies/:kind", list)
  router.write("DELETE /hierarchies/:kind/:code", delete)
  router.with(http.Options { max_body: 4 << 20, cpu: 1s }, group => {
    group.write("POST /hierarchies/:kind", save_batch)
  })
}

// `parent` is none if it was left out, and `some(none)` if it was null.
data Definition is Json { code: Code, name: NewName, parent: Code?? = none }
data Definitions is Json { nodes: Batch<Definition> }
data Defined is Json { added: Int, replaced: Int }

// A root's parent is written as null, so that sending a list back restores what it showed.
data NodeView { code: Code, name: Name, parent: Code? }
NodeView is Json { writes_null = true }

fn list(_: Analyst, request: Request, kind: Kind, wanted: Wanted) -> Page<NodeView> {
  database.read(request, state => {
    page = state.nodes.all().under(kind.name).page(wanted.from, wanted.limit, ((_, code), node) => {
      NodeView { code, name: node.name, parent: node.parent }
    })

    Page { items: page.items, next: page.next }
  })
}

fn delete(analyst: Analyst, request: Request, kind: Kind, code: Str) -> Response {
  database.write(request, analyst.caller, (state, _) => {
    key: NodeKey = (kind.name, code)
    if not state.nodes.has(key) { fail error.not_found() }
    if state.nodes.count_by(it => it.parent, key) > 0 {
      fail error.conflict("Move or delete its children first.", code: "in_use")
    }

    if state.advertisements.count_by(it => it.node, key) > 0 {
      fail error.conflict("Advertisements refer to it.", code: "in_use")
    }

    state.nodes.remove(key)
    http.empty(204)
  })
}

fn save_batch(analyst: Analyst, request: Request, kind: Kind, sent: Definitions) -> Response {
  database.write(request, analyst.caller, (state, _) => {
    http.json_of(200, save_nodes(edit state, kind, sent.nodes))
  })
}

// The tree is checked once all of the batch is in it, so a child may come before its parent, and
// two nodes may swap places. A failure makes the store discard the edits.
fn save_nodes(edit state: State, kind: Kind, definitions: [Definition]) -> Defined {
  // A node's parent changes only if the batch gives it another, or null. A new node had none.
  claim if succeeds {
    every key: NodeKey {
      state.nodes.row(key)?.parent == (old state).nodes.row(key)?.parent
        or definitions.any(sent => (kind.name, sent.code) == key and sent.parent is not none)
    }
  }

  // A parent or a null that's given is what's saved.
  claim if succeeds {
    every sent in definitions {
      state.nodes.row((kind.name, sent.code)) is some(node)
        and (sent.parent is none or sent.parent == some(node.parent))
    }
  }

  var codes = Set<Text>(), moved = List<Text>(), added = 0
  for at, definition in definitions {
    Definition { code, name, .. } = definition
    if codes.has(code) {
      fail error.with_field(error.bad_request("is in the batch twice"), "nodes[{at}].code")
    }

    codes.add(code)
    previous = state.nodes.get((kind.name, code))
    if previous is none { added += 1 }
    parent = definition.parent else previous?.parent
    if previous?.parent != parent { moved.push(code) }
    state.nodes.put((kind.name, code), Node { name, parent })
  }

  for at, definition in definitions {
    if definition.parent is some(some(parent)) and not state.nodes.has((kind.name, parent)) {
      fail error.with_field(error.bad_request("isn't defined"), "nodes[{at}].parent")
    }
  }

  for code in with_descendants(state, kind, moved) { check_ancestry(state, kind, code) }

  Defined { added, replaced: definitions.size - added }
}

fn with_descendants(state: State, kind: Kind, codes: [Text]) -> Set<Text> {
  var found = Set<Text>(), waiting = copy codes
  while waiting.pop() is some(code) {
    if found.has(code) { continue }
    found.add(code)
    for (_, child) in state.nodes.all_with_key(it => it.parent, (kind.name, code)).keys() {
      waiting.push(child)
    }
  }

  found
}

// A node in a cycle never reaches a root, so the limit on levels refuses that too.
fn check_ancestry(state: State, kind: Kind, code: Str) {
  var current: Text = code
  for _ in 0..max_levels {
    node = state.nodes.get((kind.name, current)) else panic("every node's parent exists")
    current = node.parent else return
  }

  fail error.conflict(
    "A hierarchy can't have a cycle, or more than {max_levels} levels.",
    code: "bad_hierarchy",
  )
}
