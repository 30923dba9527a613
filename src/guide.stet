// The content of an edition. It has its own copy of everything that its figures depend on, so
// nothing that's loaded or reorganized later can reach it.
import server/store
import ./groups { Classification, Group }
import ./mix { BasketJob, Change }
import ./ranges { Method, Offer, Range }

// One year's offers, by job.
pub type Jobs = Map<Group, List<Offer>>

// Only the groups that have enough employers are stored. Any other figure is found by widening.
pub type Guide {
  pub readonly method: Method,
  pub readonly classification: Classification,
  pub readonly ranges: Map<Group, Range>,
  pub readonly basket: List<BasketJob>,
  pub readonly changes: Map<Group, Change>,
}
  claim every _, range in @ranges { range.employers >= @method.min_employers }
  claim every entry in @basket {
    min(entry.base.employers, entry.current.employers) >= @method.min_employers
  }

pub Guide is store.Row

pub fn draft(method: Method, classification: Classification, base_jobs: Jobs, jobs: Jobs) -> Guide {
  basket = basket_of(method, base_jobs, jobs)
  changes = changes_by_group(classification, basket)
  Guide {
    method,
    classification,
    ranges: ranges_by_group(method, classification, jobs),
    basket,
    changes,
  }
}

fn ranges_by_group(
  method: Method,
  classification: Classification,
  jobs: Jobs,
) -> Map<Group, Range> {
  claim every _, range in result { range.employers >= method.min_employers }

  offers_by_job = jobs.values()
  var found = Map<Group, Range>()
  for group, members in classification.gather(jobs.keys()) {
    var offers = List<Offer>()
    for at in members { offers.extend(offers_by_job[at]) }
    if ranges.range_of(offers, method) is some(range) { found[group] = range }
  }

  found
}

fn basket_of(method: Method, base_jobs: Jobs, jobs: Jobs) -> List<BasketJob> {
  var basket = List<BasketJob>()
  for job, offers in jobs {
    base = ranges.range_of(base_jobs.get(job) else continue, method) else continue
    current = ranges.range_of(offers, method) else continue
    basket.push(BasketJob { job, base, current })
  }

  basket.sort_by(entry => (entry.job.occupation[..], entry.job.region[..]))
  basket
}

fn changes_by_group(classification: Classification, basket: [BasketJob]) -> Map<Group, Change> {
  var found = Map<Group, Change>()
  for group, members in classification.gather(basket.map(entry => entry.job)) {
    found[group] = mix.compare(members.map(at => basket[at]))
  }

  found
}

// A range, and the group whose advertisements it describes.
pub data Figure { scope: Group, range: Range }

// Returns none if the group is too thin however far it's widened.
pub fn Guide.figure(self, group: Group) -> Figure? {
  // The range is that of the group that it names, which contains the one that was asked about.
  claim if result is some(figure) {
    @ranges.get(figure.scope) == figure.range
      and @classification.contains(figure.scope, group)
      and figure.range.employers >= @method.min_employers
  }

  // A group that has its own range is never pooled.
  claim if @ranges.has(group) { result?.scope == group }
  claim (result is none) == @classification.widenings(group).all(scope => not @ranges.has(scope))

  for scope in @classification.widenings(group) {
    if @ranges.get(scope) is some(range) { return Figure { scope, range } }
  }

  none
}

// A change since the base year, and the group whose jobs it describes.
pub data Comparison { scope: Group, change: Change }

// Returns none if the group has no job in the basket however far it's widened.
pub fn Guide.comparison(self, group: Group) -> Comparison? {
  claim if result is some(comparison) {
    @changes.get(comparison.scope) == comparison.change
      and @classification.contains(comparison.scope, group)
  }

  claim if @changes.has(group) { result?.scope == group }

  for scope in @classification.widenings(group) {
    if @changes.get(scope) is some(change) { return Comparison { scope, change } }
  }

  none
}
