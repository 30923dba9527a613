// Trees of occupations, regions and employers.
import json { Json }

// An employer's parent is the company that owns it.
pub table Kind | singular: Str {
  occupations  | "occupation"
  regions      | "region"
  employers    | "employer"
}

pub Kind is Json

// Codes have only one spelling, so that "ACME" and "acme" can't be counted as two employers.
pub type Code = Text where is_code(it), "must be 1 to 64 lower-case letters, digits or hyphens"

fn is_code(text: Str) -> Bool {
  1 <= text.size <= 64 and text.bytes.all(byte => byte is 'a'..='z' | '0'..='9' | '-')
}

pub type Name = Text where not it.is_blank() and it.size <= 200, "must have 1 to 200 bytes of text"

pub data Node { name: Name, parent: Code? = none }

pub const max_levels = 10

// A copy of one tree, as it was when a guide was drafted.
pub data Hierarchy { nodes: Map<Text, Node> }

pub fn Hierarchy.node(self, code: Str) -> read Node {
  @nodes.get(code) else panic("the code is in the hierarchy")
}

pub spec fn Hierarchy.parent_of(self, code: Str) -> Code? { @nodes.get(code)?.parent }

// The code that's this many steps above, or the root if that comes first.
pub spec fn Hierarchy.above(self, code: Text, steps: Int) -> Text {
  if steps <= 0 { return code }
  below = @above(code, steps - 1)
  @parent_of(below) else below
}

// Whether the code is `wider`, or anywhere below it.
pub spec fn Hierarchy.is_within(self, code: Text, wider: Text) -> Bool {
  any steps in 0..max_levels { @above(code, steps) == wider }
}

// Whether going up from the code reaches `first`, and hasn't yet reached `later`.
pub spec fn Hierarchy.reaches_first(self, code: Text, first: Text, later: Text) -> Bool {
  opaque

  any steps in 0..max_levels {
    @above(code, steps) == first and every fewer in 0..=steps { @above(code, fewer) != later }
  }
}

// For an employer, this is its ultimate owner.
pub spec fn Hierarchy.root_of(self, code: Text) -> Text { @above(code, max_levels) }

// The code, its parent, and so on up to its root.
pub fn Hierarchy.lineage(self, code: Str) -> List<Text> {
  claim result.size >= 1 and result[0] == code
  claim every at in 1..result.size { @parent_of(result[at - 1]) == result[at] }
  claim @parent_of(result[result.size - 1]) is none
  claim result[result.size - 1] == @root_of(code)
  claim every wider: Text { result.has(wider) == @is_within(code, wider) }
  claim result.all_distinct(wider => wider)
  claim every j in 0..result.size {
    every i in 0..j { @reaches_first(code, result[i], result[j]) }
  }

  var codes: List<Text> = [code]
  while @node(codes[codes.size - 1]).parent is some(parent) {
    invariant 1 <= codes.size <= max_levels
    invariant every at in 0..codes.size { codes[at] == @above(code, at) }

    if codes.size >= max_levels { panic("the routes refuse a cycle or a deeper tree") }
    codes.push(parent)
  }

  prove every steps in codes.size..=max_levels { @above(code, steps) == codes[codes.size - 1] }

  prove every j in 0..codes.size {
    every i in 0..j { codes[i] != codes[j] }
  } by {
    never_repeats(self, codes)
  }

  codes
}

// A path that came back to a code would go round for ever, and not end at a root.
proof fn never_repeats(tree: Hierarchy, path: [Text]) {
  require path.size >= 1, tree.parent_of(path[path.size - 1]) is none
  require every at in 1..path.size { tree.parent_of(path[at - 1]) == path[at] }
  claim every j in 0..path.size {
    every i in 0..j { path[i] != path[j] }
  }

  if path.size > 1 { never_repeats(tree, path[1..]) }
}
