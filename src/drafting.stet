// Drafts a guide from what's stored.
part proofs/drafting

import ./counting { capped_size, distinct }
import ./groups { Classification, Group }
import ./guide { Guide, Jobs }
import ./hierarchy { Hierarchy, Kind, max_levels }
import ./methods { Method }
import ./ranges { Offer, Range }
import ./state { Advertisement, State }

// Both years are read with today's hierarchies and the same method, so neither can pass for a
// change in pay.
pub fn draft(state: State, base_year: Int, year: Int, method: Method) -> Guide {
  claim result.method == method
  claim is_copy(result.classification.occupations, state, :occupations)
  claim is_copy(result.classification.regions, state, :regions)

  // A group has a range exactly if enough distinct owners advertised in it that year. The range
  // counts them, and none has more than the method's share of its weight.
  claim every group: Group {
    is_backed_by(
      result.ranges.get(group),
      owners_of(state, ads_in(state, year, result.classification, group)),
      method,
    )
  }

  // The same goes for the basket's ranges, in both years.
  claim every entry in result.basket {
    is_backed_by(entry.base, owners_of(state, ads_for(state, base_year, entry.job)), method)
      and is_backed_by(entry.current, owners_of(state, ads_for(state, year, entry.job)), method)
  }

  // The basket has each job that enough owners advertised in both years, once.
  claim result.basket.all_distinct(entry => entry.job)
  claim every job: Group {
    result.basket.any(entry => entry.job == job)
      or is_backed_by(none, owners_of(state, ads_for(state, base_year, job)), method)
      or is_backed_by(none, owners_of(state, ads_for(state, year, job)), method)
  }

  // Every range's figures are the quartiles of those advertisements, with the weight capped by
  // owner, and its margin is found under the same weights.
  claim any numbers: Map<Text, Int> {
    is_by_owner(numbers, state) and has_quartiles(result, state, base_year, year, numbers)
  }

  claim result.passing_ranges() == result.ranges.values().count(range => range.passes(method))

  // A group's change sums up the jobs of the basket that are in it.
  claim every group: Group {
    guide.is_change_of(result.changes.get(group), result.classification, result.basket, group)
  }

  classification = Classification {
    occupations: hierarchy_of(state, :occupations),
    regions: hierarchy_of(state, :regions),
  }

  employers = hierarchy_of(state, :employers)
  owners = number_by_owner(employers)
  (base_jobs, jobs) = (jobs_in(state, base_year, owners), jobs_in(state, year, owners))
  drafted = guide.draft(method, classification, base_jobs, jobs)

  proof numbered_by_owner(state, employers, owners)
  proof backs_groups(drafted, state, year, jobs, owners)
  proof backs_basket(drafted, state, base_year, year, base_jobs, jobs, owners)
  drafted
}

fn hierarchy_of(state: State, kind: Kind) -> Hierarchy {
  claim is_copy(result, state, kind)

  rows = state.nodes.all().under(kind.name).to_list()
  Hierarchy { nodes: Map.of(rows, (((_, code), node)) => (code, node)) }
}

// Gives two employers the same number if they have the same ultimate owner.
fn number_by_owner(employers: Hierarchy) -> Map<Text, Int> {
  claim every a, first in result {
    every b, second in result {
      (first == second) == (employers.root_of(a) == employers.root_of(b))
    }
  }

  var owners = Map<Text, Int>(), numbers = Map<Text, Int>()
  for code, _ in employers.nodes {
    invariant every _, number in owners { 0 <= number < owners.size }
    invariant every a, first in owners {
      every b, second in owners { first != second or a == b }
    }

    invariant every employer, number in numbers {
      owners.get(employers.root_of(employer)) == number
    }

    lineage = employers.lineage(code)
    next = owners.size
    numbers[code] = owners.get_or_insert(lineage[lineage.size - 1], next)
  }

  numbers
}

fn jobs_in(state: State, year: Int, owners: Map<Text, Int>) -> Jobs {
  claim is_filed(result, posted_in(state, year), owners)

  var jobs = Jobs()
  rows = state.advertisements.all_with_key(it => it.year, year)

  // For the proof, each of the year's rows moves once from `left` to `seen`.
  spec var left = rows.rows_left()
  spec var seen: [Advertisement] = []
  proof read_none(state, year, left)
  for row in rows {
    invariant every id: Text { identical(_rest.rows_left().get(id), left.get(id)) }
    invariant every id: Text {
      if left.get(id) is some(ad) {
        identical(state.advertisements.row(id), some(ad)) and ad.posted_on.year == year
      }
    }

    invariant has_read(seen, state, year, left)
    invariant is_filed(jobs, seen, owners)

    advertisement = row.value()
    proof read_one(seen, state, year, left, row.key(), advertisement)
    spec seen = seen + [advertisement]
    spec left = left.without(row.key())
    employer = owners.get(advertisement.employer) else panic("an advertisement's codes are defined")
    job = Group { occupation: advertisement.occupation, region: advertisement.region }
    jobs.get_or_insert(job, []).push(Offer { employer, salary: advertisement.pay.salary() })
  }

  proof read_all(seen, state, year, left)
  jobs
}

// The terms that the claims use.

// Whether the tree has just the nodes of this kind that are stored.
spec fn is_copy(tree: Hierarchy, state: State, kind: Kind) -> Bool {
  every code: Text { tree.nodes.get(code) == state.nodes.row((kind.name, code)) }
}

spec fn posted_in(state: State, year: Int) -> [Advertisement] {
  opaque

  state.advertisements.entries().map(row => row.1).filter(ad => ad.posted_on.year == year)
}

spec fn job_of(ad: Advertisement) -> Group {
  Group { occupation: ad.occupation, region: ad.region }
}

spec fn ads_for(state: State, year: Int, job: Group) -> [Advertisement] {
  posted_in(state, year).filter(ad => job_of(ad) == job)
}

spec fn ads_in(
  state: State,
  year: Int,
  classification: Classification,
  group: Group,
) -> [Advertisement] {
  posted_in(state, year).filter(ad => classification.contains(group, job_of(ad)))
}

// The company that's this many steps up the chain of ownership, or the last one in it.
spec fn owner_above(state: State, employer: Text, steps: Int) -> Text {
  require employer.size <= Size.max_items()
  claim result.size <= Size.max_items()

  if steps <= 0 { return employer }
  below = owner_above(state, employer, steps - 1)
  state.nodes.row((Kind.employers.name, below))?.parent else below
}

spec fn owner_of(state: State, employer: Text) -> Text {
  opaque

  require employer.size <= Size.max_items()

  owner_above(state, employer, max_levels)
}

// The ultimate owner behind each advertisement.
spec fn owners_of(state: State, ads: [Advertisement]) -> [Text] {
  ads.map(ad => owner_of(state, ad.employer))
}

// An owner weighs as much as it has advertisements, up to the cap. None means too few owners.
spec fn is_backed_by<Owner: Exact>(found: Range?, owners: [Owner], method: Method) -> Bool {
  opaque

  range = found else return distinct(owners).size < method.min_employers
  range.employers == distinct(owners).size
    and range.employers >= method.min_employers
    and range.advertisements == owners.size
    and range.weight == capped_size(owners, range.cap)
    and 100 <= range.cap * 100 <= method.max_share_percent * range.weight
}

// Whether employers have the same number exactly if they have the same ultimate owner.
spec fn is_by_owner(numbers: Map<Text, Int>, state: State) -> Bool {
  every a, first in numbers {
    every b, second in numbers {
      (first == second) == (owner_of(state, a) == owner_of(state, b))
    }
  }
}

spec fn offer_of(ad: Advertisement, numbers: Map<Text, Int>) -> Offer {
  Offer { employer: numbers.get(ad.employer) else 0, salary: ad.pay.salary() }
}

spec fn is_drawn_from(
  range: Range,
  ads: [Advertisement],
  numbers: Map<Text, Int>,
  method: Method,
) -> Bool {
  opaque

  ads.all(ad => numbers.has(ad.employer))
    and range.describes(ads.map(ad => offer_of(ad, numbers)), method)
}

spec fn has_quartiles(
  drafted: Guide,
  state: State,
  base_year: Int,
  year: Int,
  numbers: Map<Text, Int>,
) -> Bool {
  (every group, range in drafted.ranges {
    is_drawn_from(
      range,
      ads_in(state, year, drafted.classification, group),
      numbers,
      drafted.method,
    )
  })
    and every entry in drafted.basket {
      is_drawn_from(entry.base, ads_for(state, base_year, entry.job), numbers, drafted.method)
        and is_drawn_from(entry.current, ads_for(state, year, entry.job), numbers, drafted.method)
    }
}
