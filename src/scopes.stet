// How a reply says which group was asked about, and which group its numbers describe.
import json { Json }
import ./groups { Classification, Group }
import ./hierarchy { Hierarchy }
import ./state { Edition }

pub data Named { code: Text, name: Text }
pub data NamedGroup is Json { occupation: Named, region: Named }

// Whether it has the code, and the name that the tree gives that code.
spec fn Named.names(self, tree: Hierarchy, code: Text) -> Bool {
  @code == code and tree.nodes.get(code) is some(node) and @name == node.name
}

pub spec fn NamedGroup.names(self, classification: Classification, group: Group) -> Bool {
  @occupation.names(classification.occupations, group.occupation)
    and @region.names(classification.regions, group.region)
}

pub fn named(classification: Classification, group: Group) -> NamedGroup {
  claim result.names(classification, group)

  Group { occupation, region } = group
  NamedGroup {
    occupation: Named { code: occupation, name: classification.occupations.node(occupation).name },
    region: Named { code: region, name: classification.regions.node(region).name },
  }
}

fn NamedGroup.words(self) -> Text { "{@occupation.name} in {@region.name}" }

// `statement` is a caption, ready to print beside the numbers.
pub data Scope is Json { occupation: Named, region: Named, pooled: Bool, statement: Text }

pub spec fn Scope.group(self) -> Group {
  Group { occupation: @occupation.code, region: @region.code }
}

// Whether its names are those of its group, and its caption begins with them.
pub spec fn Scope.names_its_group(self, classification: Classification) -> Bool {
  NamedGroup { occupation: @occupation, region: @region }.names(classification, @group())
    and @statement.starts_with("Describes " + @occupation.name + " in " + @region.name)
}

// Whether its caption is the sentence that names its group and any reason for pooling, then `rest`.
pub spec fn Scope.continues(self, asked: NamedGroup, lack: [u8], rest: [u8]) -> Bool {
  @statement
    == "Describes "
      + @occupation.name
      + " in "
      + @region.name
      + (if @pooled {
        ", as " + asked.occupation.name + " in " + asked.region.name + " has " + lack
      } else {
        ""
      })
      + "."
      + rest
}

// What a group has if it was passed over for its margin.
pub const wide_margin = "too wide a margin"

// `lack` is what the group that was asked about has, if it had to be widened.
pub fn describe(classification: Classification, asked: Group, used: Group, lack: Str) -> Scope {
  claim result.group() == used and result.names_its_group(classification)
  claim result.pooled == (used != asked)

  group = named(classification, used)
  pooled = used != asked
  statement = if pooled {
    "Describes {group.words()}, as {named(classification, asked).words()} has {lack}."
  } else {
    "Describes {group.words()}."
  }

  Scope { occupation: group.occupation, region: group.region, pooled, statement }
}

// Adds the sentence with the counts to the caption, unless the edition was released without it.
pub fn Scope.with_evidence(take self, edition: Edition, evidence: Str) -> Scope {
  if not edition.captions_give_counts() { return self }
  Scope { ..self, statement: "{@statement} {evidence}" }
}
