// The content of an edition. It has its own copy of everything that its figures depend on, so
// nothing that's loaded or reorganized later can reach it.
part proofs/guide

import server/store
import ./groups { Classification, Group }
import ./methods { Method }
import ./mix { BasketJob, Change }
import ./ranges { Offer, Range, employers_in, is_range_of }

// One year's offers, by job.
pub type Jobs = Map<Group, List<Offer>>

// Only the groups that have enough employers are stored, however wide their margins are. A figure
// or a comparison is found by widening to the first that passes the method's limit.
pub type Guide {
  pub readonly method: Method,
  pub readonly classification: Classification,
  pub readonly ranges: Map<Group, Range>,
  pub readonly basket: List<BasketJob>,
  pub readonly changes: Map<Group, Change>,

  // How many of the ranges don't pass. It's kept so that listing editions doesn't read them all.
  wide_ranges: Int = 0,
}
  claim every _, range in @ranges { range.employers >= @method.min_employers }
  claim every entry in @basket {
    min(entry.base.employers, entry.current.employers) >= @method.min_employers
  }

pub Guide is store.Row

pub fn Guide.passing_ranges(self) -> Int { @ranges.size - @wide_ranges }

pub spec fn offers_for(jobs: Jobs, job: Group) -> [Offer] { jobs.get(job) else [] }

// The offers for every job in the group.
pub spec fn offers_in(classification: Classification, jobs: Jobs, group: Group) -> [Offer] {
  jobs.entry_list()
    .flat_map(job => if classification.contains(group, job.key) { job.value } else { [] })
}

// Whether it has the jobs with enough employers in both years, each once and with its own ranges.
pub spec fn is_basket_of(basket: [BasketJob], method: Method, base_jobs: Jobs, jobs: Jobs) -> Bool {
  basket.all_distinct(entry => entry.job)
    and (every entry in basket {
      entry.base.describes(offers_for(base_jobs, entry.job), method)
        and entry.current.describes(offers_for(jobs, entry.job), method)
    })
    and every job: Group {
      basket.any(entry => entry.job == job)
        or employers_in(offers_for(base_jobs, job)).size < method.min_employers
        or employers_in(offers_for(jobs, job)).size < method.min_employers
    }
}

// Whether there's a change exactly if the group has jobs in the basket, and it sums up just those.
pub spec fn is_change_of(
  found: Change?,
  classification: Classification,
  basket: [BasketJob],
  group: Group,
) -> Bool {
  inside = basket.filter(entry => classification.contains(group, entry.job))
  match found {
    some(change) => not inside.is_empty()
      and change.sums_up(inside)
      and mix.is_combined_margin(inside, change.margin)
    none => inside.is_empty()
  }
}

pub fn draft(method: Method, classification: Classification, base_jobs: Jobs, jobs: Jobs) -> Guide {
  claim result.method == method and identical(result.classification, classification)
  claim every group: Group {
    is_range_of(result.ranges.get(group), offers_in(classification, jobs, group), method)
  }

  claim result.passing_ranges() == result.ranges.values().count(range => range.passes(method))
  claim is_basket_of(result.basket, method, base_jobs, jobs)
  claim every group: Group {
    is_change_of(result.changes.get(group), classification, result.basket, group)
  }

  basket = basket_of(method, base_jobs, jobs)
  changes = changes_by_group(classification, basket)
  found = ranges_by_group(method, classification, jobs)
  wide_ranges = found.count((_, range) => not range.passes(method))
  Guide { method, classification, ranges: found, basket, changes, wide_ranges }
}

fn ranges_by_group(
  method: Method,
  classification: Classification,
  jobs: Jobs,
) -> Map<Group, Range> {
  claim every _, range in result { range.employers >= method.min_employers }
  claim every group: Group {
    is_range_of(result.get(group), offers_in(classification, jobs, group), method)
  }

  offers_by_job = jobs.values()
  gathered = classification.gather(jobs.keys())
  prove every group: Group {
    gathered.has(group) or offers_in(classification, jobs, group).is_empty()
  } by {
    gathers_offers(classification, jobs, group, jobs.size)
  }

  var found = Map<Group, Range>()
  for group, members in gathered {
    invariant every _, range in found { range.employers >= method.min_employers }
    invariant every other: Group {
      if _rest.has(other) {
        not found.has(other)
      } else {
        is_range_of(found.get(other), offers_in(classification, jobs, other), method)
      }
    }

    var offers = List<Offer>()
    for done, at in members {
      invariant offers == offers_at(jobs, members[..done])

      offers.extend(offers_by_job[at])
    }

    proof gathers_offers(classification, jobs, group, jobs.size)
    prove identical(offers, offers_in(classification, jobs, group))
    if ranges.range_of(offers, method) is some(range) { found[group] = range }
  }

  found
}

fn basket_of(method: Method, base_jobs: Jobs, jobs: Jobs) -> List<BasketJob> {
  claim is_basket_of(result, method, base_jobs, jobs)

  var basket = List<BasketJob>()
  for job, offers in jobs {
    invariant basket.all_distinct(entry => entry.job)
    invariant every entry in basket {
      not _rest.has(entry.job)
        and entry.base.describes(offers_for(base_jobs, entry.job), method)
        and entry.current.describes(offers_for(jobs, entry.job), method)
    }

    invariant every other: Group {
      _rest.has(other)
        or basket.any(entry => entry.job == other)
        or employers_in(offers_for(base_jobs, other)).size < method.min_employers
        or employers_in(offers_for(jobs, other)).size < method.min_employers
    }

    base = ranges.range_of(base_jobs.get(job) else continue, method) else continue
    current = ranges.range_of(offers, method) else continue
    basket.push(BasketJob { job, base, current })
  }

  basket.sort_by(entry => (entry.job.occupation[..], entry.job.region[..]))
  basket
}

fn changes_by_group(classification: Classification, basket: [BasketJob]) -> Map<Group, Change> {
  claim every group: Group {
    is_change_of(result.get(group), classification, basket, group)
  }

  jobs = basket.map(entry => entry.job)
  gathered = classification.gather(jobs)
  prove every group: Group {
    gathered.has(group) or is_change_of(none, classification, basket, group)
  } by {
    gathers_basket(classification, basket, jobs, group, basket.size)
  }

  var found = Map<Group, Change>()
  for group, members in gathered {
    invariant every other: Group {
      if _rest.has(other) {
        not found.has(other)
      } else {
        is_change_of(found.get(other), classification, basket, other)
      }
    }

    inside = members.map(at => basket[at])
    proof gathers_basket(classification, basket, jobs, group, basket.size)
    prove identical(inside, basket.filter(entry => classification.contains(group, entry.job)))
    found[group] = mix.compare(inside)
  }

  found
}

// A range, and the group whose advertisements it describes.
pub data Figure { scope: Group, range: Range }

// Whether the group has a range of its own that passes.
pub spec fn Guide.has_figure(self, group: Group) -> Bool {
  @ranges.get(group) is some(range) and range.passes(@method)
}

// Returns none if the group is too thin or too uncertain however far it's widened.
pub fn Guide.figure(self, group: Group) -> Figure? {
  // The range is that of the group that it names, which contains the one that was asked about.
  claim if result is some(figure) {
    @ranges.get(figure.scope) == figure.range
      and @classification.contains(figure.scope, group)
      and figure.range.employers >= @method.min_employers
      and figure.range.passes(@method)
  }

  // It's widened no further than it has to be.
  claim every other, _ in @ranges {
    if result is some(figure) and other != figure.scope and @classification.contains(other, group) {
      not @has_figure(other) or @classification.prefers(group, figure.scope, other)
    }
  }

  // A group whose own range passes is never pooled.
  claim if @has_figure(group) { result?.scope == group }
  claim (result is none) == @classification.widenings(group).all(scope => not @has_figure(scope))
  claim every scope, _ in @ranges {
    result is not none or not @classification.contains(scope, group) or not @has_figure(scope)
  }

  for scope in @classification.widenings(group) {
    range = @ranges.get(scope) else continue
    if range.passes(@method) { return Figure { scope, range } }
  }

  none
}

// A change since the base year, and the group whose jobs it describes.
pub data Comparison { scope: Group, change: Change }

// Whether the group has a change of its own that passes.
pub spec fn Guide.has_comparison(self, group: Group) -> Bool {
  @changes.get(group) is some(change) and change.passes(@method)
}

// Returns none if the group has no change that passes however far it's widened.
pub fn Guide.comparison(self, group: Group) -> Comparison? {
  claim if result is some(comparison) {
    @changes.get(comparison.scope) == comparison.change
      and @classification.contains(comparison.scope, group)
      and comparison.change.passes(@method)
  }

  claim every other, _ in @changes {
    if result is some(found) and other != found.scope and @classification.contains(other, group) {
      not @has_comparison(other) or @classification.prefers(group, found.scope, other)
    }
  }

  claim if @has_comparison(group) { result?.scope == group }
  claim every scope, _ in @changes {
    result is not none or not @classification.contains(scope, group) or not @has_comparison(scope)
  }

  for scope in @classification.widenings(group) {
    change = @changes.get(scope) else continue
    if change.passes(@method) { return Comparison { scope, change } }
  }

  none
}
