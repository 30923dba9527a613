// Trees of occupations, regions and employers.
import json { Json }

// An employer's parent is the company that owns it.
pub table Kind | singular: Str {
  occupations  | "occupation"
  regions      | "region"
  employers    | "employer"
}

pub Kind is Json

// Codes have only one spelling, so that "ACME" and "acme" can't be counted as two employers.
pub type Code = Text where is_code(it), "must be 1 to 64 lower-case letters, digits or hyphens"

fn is_code(text: Str) -> Bool {
  1 <= text.size <= 64 and text.bytes.all(byte => byte is 'a'..='z' | '0'..='9' | '-')
}

pub type Name = Text where not it.is_blank() and it.size <= 200, "must have 1 to 200 bytes of text"

pub data Node { name: Name, parent: Code? = none }

pub const max_levels = 10

// A copy of one tree, as it was when a guide was drafted.
pub data Hierarchy { nodes: Map<Text, Node> }

pub fn Hierarchy.node(self, code: Str) -> read Node {
  @nodes.get(code) else panic("the code is in the hierarchy")
}

pub spec fn Hierarchy.parent_of(self, code: Str) -> Code? { @nodes.get(code)?.parent }

// The code, its parent, and so on up to its root.
pub fn Hierarchy.lineage(self, code: Str) -> List<Text> {
  claim result.size >= 1 and result[0] == code
  claim every at in 1..result.size { @parent_of(result[at - 1]) == result[at] }
  claim @parent_of(result[result.size - 1]) is none

  var codes: List<Text> = [code]
  while @node(codes[codes.size - 1]).parent is some(parent) {
    if codes.size >= max_levels { panic("the routes refuse a cycle or a deeper tree") }
    codes.push(parent)
  }

  codes
}
