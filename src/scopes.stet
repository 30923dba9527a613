// How a reply says which group was asked about, and which group its numbers describe.
import json { Json }
import ./groups { Classification, Group }

pub data Named { code: Text, name: Text }
pub data NamedGroup is Json { occupation: Named, region: Named }

pub fn named(classification: Classification, group: Group) -> NamedGroup {
  Group { occupation, region } = group
  NamedGroup {
    occupation: Named { code: occupation, name: classification.occupations.node(occupation).name },
    region: Named { code: region, name: classification.regions.node(region).name },
  }
}

fn NamedGroup.words(self) -> Text { "{@occupation.name} in {@region.name}" }

// `statement` is a caption, ready to print beside the numbers.
pub data Scope is Json { occupation: Named, region: Named, pooled: Bool, statement: Text }

pub spec fn Scope.group(self) -> Group {
  Group { occupation: @occupation.code, region: @region.code }
}

// `lack` is what the group that was asked about has, if it had to be widened.
pub fn describe(classification: Classification, asked: Group, used: Group, lack: Str) -> Scope {
  claim result.group() == used
  claim result.pooled == (used != asked)

  group = named(classification, used)
  pooled = used != asked
  statement = if pooled {
    "Describes {group.words()}, as {named(classification, asked).words()} has {lack}."
  } else {
    "Describes {group.words()}."
  }

  Scope { occupation: group.occupation, region: group.region, pooled, statement }
}
