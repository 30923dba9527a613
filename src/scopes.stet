// How a reply says which group was asked about, and which group its numbers describe. All of
// a caption's words are here. The claims in the routes spell them out again, on purpose.
import json { Json }
import ./groups { Classification, Group }
import ./guide { Guide }
import ./hierarchy { Hierarchy }
import ./state { Edition }

pub data Named { code: Text, name: Text }
pub data NamedGroup is Json { occupation: Named, region: Named }

// Whether it has the code, and the name that the tree gives that code.
spec fn Named.names(self, tree: Hierarchy, code: Text) -> Bool {
  @code == code and tree.nodes.get(code) is some(node) and @name == node.name
}

pub spec fn NamedGroup.names(self, classification: Classification, group: Group) -> Bool {
  @occupation.names(classification.occupations, group.occupation)
    and @region.names(classification.regions, group.region)
}

pub fn named(classification: Classification, group: Group) -> NamedGroup {
  claim result.names(classification, group)

  Group { occupation, region } = group
  NamedGroup {
    occupation: Named { code: occupation, name: classification.occupations.node(occupation).name },
    region: Named { code: region, name: classification.regions.node(region).name },
  }
}

fn NamedGroup.words(self) -> Text { "{@occupation.name} in {@region.name}" }

// `statement` is a caption, ready to print beside the numbers.
pub data Scope is Json { occupation: Named, region: Named, pooled: Bool, statement: Text }

pub spec fn Scope.group(self) -> Group {
  Group { occupation: @occupation.code, region: @region.code }
}

// Whether its names are those of its group, and its caption begins with them.
pub spec fn Scope.names_its_group(self, classification: Classification) -> Bool {
  NamedGroup { occupation: @occupation, region: @region }.names(classification, @group())
    and @statement.starts_with("Describes " + @occupation.name + " in " + @region.name)
}

// Whether its caption is the sentence that names its group and any reason for pooling, then `rest`.
pub spec fn Scope.continues(self, asked: NamedGroup, reason: [u8], rest: [u8]) -> Bool {
  @statement
    == "Describes "
      + @occupation.name
      + " in "
      + @region.name
      + (if @pooled {
        ", as " + asked.occupation.name + " in " + asked.region.name + " has " + reason
      } else {
        ""
      })
      + "."
      + rest
}

// The kind of numbers that a caption stands beside, and the counts that it gives for them.
pub type Counts =
  | figure(advertisements: Int, employers: Int)
  | comparison(jobs: Int, compared: Int, in_scope: Int)

// The scope of numbers that were asked for of one group, and are those of the group `used`.
pub fn describe(
  edition: Edition,
  content: Guide,
  asked: Group,
  used: Group,
  counts: Counts,
) -> Scope {
  claim result.group() == used and result.names_its_group(content.classification)
  claim result.pooled == (used != asked)

  group = named(content.classification, used)
  pooled = used != asked
  var statement = "Describes {group.words()}"
  if pooled {
    reason = reason_for_pooling(content, asked, counts)
    statement.add(", as {named(content.classification, asked).words()} has {reason}")
  }

  statement.add(".")
  if edition.captions_give_counts() { statement.add(" {counts.sentence(edition)}") }
  Scope { occupation: group.occupation, region: group.region, pooled, statement }
}

// A group that has numbers of its own is passed over only for their margin.
fn reason_for_pooling(content: Guide, asked: Group, counts: Counts) -> Str {
  match counts {
    :figure(_, _) if not content.ranges.has(asked) => "too few employers"
    :comparison(_, _, _) if not content.changes.has(asked) =>
      "no job with enough employers in both years"
    else => "too wide a margin"
  }
}

fn Counts.sentence(self, edition: Edition) -> Text {
  match self {
    :figure(advertisements, employers) => "Based on {advertisements.with_commas()} advertisements "
      + "from {employers.with_commas()} employers in {edition.year}."
    :comparison(jobs, compared, in_scope) =>
      "Compares {jobs.with_noun("job")} between {edition.base_year} and {edition.year}, "
        + "covering {compared.with_commas()} of the {in_scope.with_commas()} advertisements "
        + "in {edition.year}."
  }
}
