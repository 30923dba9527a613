// The content of an edition. It has its own copy of everything that its figures depend on, so
// nothing that's loaded or reorganized later can reach it.
import ./groups { Classification, Group }
import ./ranges { Method, Offer, Range }

// One year's offers, by job.
pub type Jobs = Map<Group, List<Offer>>

// Only the groups that have enough employers are stored. Any other figure is found by widening.
pub data Guide { method: Method, classification: Classification, ranges: Map<Group, Range> }

pub fn draft(method: Method, classification: Classification, jobs: Jobs) -> Guide {
  Guide { method, classification, ranges: ranges_by_group(method, classification, jobs) }
}

fn ranges_by_group(
  method: Method,
  classification: Classification,
  jobs: Jobs,
) -> Map<Group, Range> {
  offers_by_job = jobs.values()
  var found = Map<Group, Range>()
  for group, members in classification.gather(jobs.keys()) {
    var offers = List<Offer>()
    for at in members { offers.extend(offers_by_job[at]) }
    if ranges.range_of(offers, method) is some(range) { found[group] = range }
  }

  found
}

// A range, and the group whose advertisements it describes.
pub data Figure { scope: Group, range: Range }

// Returns none if the group is too thin however far it's widened.
pub fn Guide.figure(self, group: Group) -> Figure? {
  for scope in @classification.widenings(group) {
    if @ranges.get(scope) is some(range) { return Figure { scope, range } }
  }

  none
}
