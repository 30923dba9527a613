// The routes that read an edition's figures.
import error
import json { Json }
import server/http { Request }
import server/saved_state
import server/verbs { Verbs }
import ./access { Reader }
import ./groups { Group }
import ./guide { Guide }
import ./hierarchy { Hierarchy }
import ./paging { Page, Wanted }
import ./ranges { Range }
import ./scopes { Counts, NamedGroup, Scope }
import ./state { Edition }

pub fn add_routes(edit router: http.Router<Text>) {
  // Nothing that is stored, apart from its own edition, can reach a reply.
  claim never uses saved_state.Store except [access.read_edition]

  router.read("GET /editions/:id/figures", list)
  router.read("GET /editions/:id/figures/:occupation/:region", show)
}

// `scope` and `range` are both null if the group is too thin or too uncertain however far it's
// widened.
data FigureView { group: NamedGroup, scope: Scope?, range: Range? }
FigureView is Json { writes_null = true }

// What follows a caption's first sentence.
spec fn counts_of(range: Range, year: Int) -> [u8] {
  " Based on "
    + decimal_with_commas(range.advertisements)
    + " advertisements from "
    + decimal_with_commas(range.employers)
    + " employers in "
    + signed_decimal(year)
    + "."
}

fn view(edition: Edition, content: Guide, group: Group) -> FigureView {
  claim result.range == content.figure(group)?.range
  claim result.group.names(content.classification, group)

  // A range is never sent without its scope, and is always that scope's own.
  claim if result.range is some(range) {
    result.scope is some(scope)
      and scope.names_its_group(content.classification)
      and content.ranges.get(scope.group()) == range
      and content.classification.contains(scope.group(), group)
      and scope.pooled == (scope.group() != group)
      and range.employers >= content.method.min_employers
      and range.lower <= range.middle <= range.upper
  }

  // No figure is sent with a margin that's over its edition's limit.
  claim if result.range is some(range) and content.method.max_margin_percent is some(limit) {
    range.margin is some(margin) and margin * 100 <= limit * range.middle
  }

  // A caption gives the counts of the range beside it, and nothing is added to one that was
  // released without them.
  claim if result.range is some(range) and result.scope is some(scope) {
    reason = if content.ranges.has(group) { "too wide a margin" } else { "too few employers" }
    if edition.released_at is none or edition.released_with_counts {
      scope.continues(result.group, reason, counts_of(range, edition.year))
    } else {
      scope.continues(result.group, reason, "")
    }
  }

  figure = content.figure(group)
  FigureView {
    group: scopes.named(content.classification, group),
    scope: figure.map(found => {
      counts = Counts.figure(found.range.advertisements, found.range.employers)
      scopes.describe(edition, content, group, found.scope, counts)
    }),
    range: figure?.range,
  }
}

fn show(reader: Reader, request: Request, id: Str, occupation: Str, region: Str) -> FigureView {
  access.read_edition(reader, request, id, (edition, content) => {
    group = Group { occupation, region }
    if not content.classification.has(group) { fail error.not_found() }
    view(edition, content, group)
  })
}

data Filter is http.Query { occupation: Text?, region: Text? }

// Lists each occupation in each region, in the order of their codes.
fn list(
  reader: Reader,
  request: Request,
  id: Str,
  filter: Filter,
  wanted: Wanted,
) -> Page<FigureView> {
  access.read_edition(reader, request, id, (edition, content) => {
    occupations = chosen_codes(content.classification.occupations, filter.occupation)
    regions = chosen_codes(content.classification.regions, filter.region)
    paging.by_position(wanted, occupations.size * regions.size, at => {
      view(edition, content, Group {
        occupation: occupations[at / regions.size],
        region: regions[at % regions.size],
      })
    })
  })
}

fn chosen_codes(tree: Hierarchy, only: Text?) -> List<Text> {
  code = only else return tree.nodes.keys()
  if not tree.nodes.has(code) { fail error.not_found() }
  [code]
}
