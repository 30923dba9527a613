// Lemmas that follow the stored advertisements into a guide's ranges.
part of drafting

// Whether each advertisement is under its own job, once, and nothing else is there.
spec fn is_filed(jobs: Jobs, ads: [Advertisement], numbers: Map<Text, Int>) -> Bool {
  (every ad in ads { numbers.has(ad.employer) }) and every job: Group {
    every offer: Offer {
      guide.offers_for(jobs, job).count_of(offer)
        == ads.count(ad => job_of(ad) == job and offer_of(ad, numbers) == offer)
    }
  }
}

type Rows = SpecMap<Text, Advertisement>

// Whether `seen` is the year's advertisements, apart from those that are left.
spec fn has_read(seen: [Advertisement], state: State, year: Int, left: Rows) -> Bool {
  opaque

  every ad: Advertisement {
    seen.count_of(ad) == state.advertisements.entries()
      .count(row => identical(row.1, ad) and ad.posted_on.year == year and not left.has(row.0))
  }
}

proof fn read_none(state: State, year: Int, left: Rows) {
  require every id: Text {
    left.has(id) or state.advertisements.row(id)?.posted_on.year != year
  }

  claim has_read([], state, year, left)
}

proof fn read_one(
  seen: [Advertisement],
  state: State,
  year: Int,
  left: Rows,
  id: Text,
  ad: Advertisement,
) {
  require has_read(seen, state, year, left), left.has(id)
  require identical(state.advertisements.row(id), some(ad)), ad.posted_on.year == year
  claim has_read(seen + [ad], state, year, left.without(id))

  rows = state.advertisements.entries()
  prove rows.all_distinct(row => row.0)
  prove rows.any(row => row.0 == id)
  at = rows.find_where(row => row.0 == id) else return
  only_key(rows, row => row.0, at)
  prove every other: Advertisement {
    rows.count(
      row => identical(row.1, other)
        and other.posted_on.year == year
        and not left.without(id).has(row.0)
    )
      == rows.count(
        row => identical(row.1, other) and other.posted_on.year == year and not left.has(row.0)
      ) + if identical(ad, other) { 1 } else { 0 }
  }
}

proof fn read_all(seen: [Advertisement], state: State, year: Int, left: Rows) {
  require has_read(seen, state, year, left), every id: Text { not left.has(id) }
  claim is_permutation(seen, posted_in(state, year))
}

proof fn same_owner(state: State, employers: Hierarchy, employer: Text, steps: Int) {
  require is_copy(employers, state, :employers), employer.size <= Size.max_items()
  claim employers.above(employer, steps) == owner_above(state, employer, steps)

  if steps > 0 { same_owner(state, employers, employer, steps - 1) }
}

proof fn numbered_by_owner(state: State, employers: Hierarchy, numbers: Map<Text, Int>) {
  require is_copy(employers, state, :employers)
  require every a, first in numbers {
    every b, second in numbers {
      (first == second) == (employers.root_of(a) == employers.root_of(b))
    }
  }

  claim is_by_owner(numbers, state)

  prove every employer, _ in numbers {
    employers.root_of(employer) == owner_of(state, employer)
  } by {
    same_owner(state, employers, employer, max_levels)
  }
}

// What holds of some offers holds of the advertisements that they were made from, in any order.
proof fn backs(
  found: Range?,
  offers: [Offer],
  ads: [Advertisement],
  state: State,
  numbers: Map<Text, Int>,
  method: Method,
) {
  require ranges.is_range_of(found, offers, method), is_by_owner(numbers, state)
  require every ad in ads { numbers.has(ad.employer) }
  require is_permutation(offers, ads.map(ad => offer_of(ad, numbers)))
  claim is_backed_by(found, owners_of(state, ads), method)
  claim if found is some(range) { is_drawn_from(range, ads, numbers, method) }

  in_order = ads.map(ad => offer_of(ad, numbers))
  ranges.same_employers(offers, in_order)
  counting.counts_ignore_names(
    in_order.map(offer => offer.employer),
    owners_of(state, ads),
    found?.cap else 0,
  )
  if found is some(range) {
    ranges.order_is_ignored(offers, in_order, range, method)
    ranges.weight_is_capped(range, in_order, method)
  }
}

proof fn offers_of_job(jobs: Jobs, state: State, year: Int, numbers: Map<Text, Int>, job: Group) {
  require is_filed(jobs, posted_in(state, year), numbers)
  claim is_permutation(
    guide.offers_for(jobs, job),
    ads_for(state, year, job).map(ad => offer_of(ad, numbers)),
  )
}

// This counts one offer in the first `end` jobs.
proof fn count_in_group(
  jobs: Jobs,
  ads: [Advertisement],
  numbers: Map<Text, Int>,
  classification: Classification,
  group: Group,
  offer: Offer,
  end: Int,
) {
  require is_filed(jobs, ads, numbers), 0 <= end <= jobs.size
  claim jobs.entry_list()[..end]
      .flat_map(job => if classification.contains(group, job.key) { job.value } else { [] })
      .count_of(offer)
    == ads.count(
      ad => jobs.keys()[..end].has(job_of(ad))
        and classification.contains(group, job_of(ad))
        and offer_of(ad, numbers) == offer
    )

  if end > 0 {
    count_in_group(jobs, ads, numbers, classification, group, offer, end - 1)
    last = jobs.entry_list()[end - 1]
    prove not jobs.keys()[..end - 1].has(last.key)
    prove last.value.count_of(offer)
      == ads.count(ad => job_of(ad) == last.key and offer_of(ad, numbers) == offer)
  }
}

proof fn offers_of_group(
  jobs: Jobs,
  state: State,
  year: Int,
  numbers: Map<Text, Int>,
  classification: Classification,
  group: Group,
) {
  require is_filed(jobs, posted_in(state, year), numbers)
  claim is_permutation(
    guide.offers_in(classification, jobs, group),
    ads_in(state, year, classification, group).map(ad => offer_of(ad, numbers)),
  )

  ads = posted_in(state, year)
  prove every ad in ads { jobs.keys().has(job_of(ad)) } by {
    prove guide.offers_for(jobs, job_of(ad)).count_of(offer_of(ad, numbers)) > 0
  }

  prove every offer: Offer {
    guide.offers_in(classification, jobs, group).count_of(offer)
      == ads_in(state, year, classification, group).map(ad => offer_of(ad, numbers)).count_of(offer)
  } by {
    count_in_group(jobs, ads, numbers, classification, group, offer, jobs.size)
    prove guide.offers_in(classification, jobs, group).count_of(offer) == ads.count(
      ad => classification.contains(group, job_of(ad)) and offer_of(ad, numbers) == offer
    )
  }
}

proof fn backs_groups(
  drafted: Guide,
  state: State,
  year: Int,
  jobs: Jobs,
  numbers: Map<Text, Int>,
) {
  require is_filed(jobs, posted_in(state, year), numbers), is_by_owner(numbers, state)
  require every group: Group {
    ranges.is_range_of(
      drafted.ranges.get(group),
      guide.offers_in(drafted.classification, jobs, group),
      drafted.method,
    )
  }

  claim every group: Group {
    ads = ads_in(state, year, drafted.classification, group)
    found = drafted.ranges.get(group)
    is_backed_by(found, owners_of(state, ads), drafted.method)
      and if found is some(range) { is_drawn_from(range, ads, numbers, drafted.method) }
  } by {
    offers_of_group(jobs, state, year, numbers, drafted.classification, group)
    backs(
      drafted.ranges.get(group),
      guide.offers_in(drafted.classification, jobs, group),
      ads_in(state, year, drafted.classification, group),
      state,
      numbers,
      drafted.method,
    )
  }
}

proof fn backs_job(
  found: Range?,
  job: Group,
  state: State,
  year: Int,
  jobs: Jobs,
  numbers: Map<Text, Int>,
  method: Method,
) {
  require is_filed(jobs, posted_in(state, year), numbers), is_by_owner(numbers, state)
  claim if ranges.is_range_of(found, guide.offers_for(jobs, job), method) {
    is_backed_by(found, owners_of(state, ads_for(state, year, job)), method)
      and if found is some(range) {
        is_drawn_from(range, ads_for(state, year, job), numbers, method)
      }
  }

  offers_of_job(jobs, state, year, numbers, job)
  if ranges.is_range_of(found, guide.offers_for(jobs, job), method) {
    backs(found, guide.offers_for(jobs, job), ads_for(state, year, job), state, numbers, method)
  }
}

proof fn backs_basket(
  drafted: Guide,
  state: State,
  base_year: Int,
  year: Int,
  base_jobs: Jobs,
  jobs: Jobs,
  numbers: Map<Text, Int>,
) {
  require is_filed(base_jobs, posted_in(state, base_year), numbers)
  require is_filed(jobs, posted_in(state, year), numbers), is_by_owner(numbers, state)
  require guide.is_basket_of(drafted.basket, drafted.method, base_jobs, jobs)
  claim every entry in drafted.basket {
    (base_ads, ads) = (ads_for(state, base_year, entry.job), ads_for(state, year, entry.job))
    is_backed_by(entry.base, owners_of(state, base_ads), drafted.method)
      and is_backed_by(entry.current, owners_of(state, ads), drafted.method)
      and is_drawn_from(entry.base, base_ads, numbers, drafted.method)
      and is_drawn_from(entry.current, ads, numbers, drafted.method)
  } by {
    backs_job(entry.base, entry.job, state, base_year, base_jobs, numbers, drafted.method)
    backs_job(entry.current, entry.job, state, year, jobs, numbers, drafted.method)
  }

  claim every job: Group {
    drafted.basket.any(entry => entry.job == job)
      or is_backed_by(none, owners_of(state, ads_for(state, base_year, job)), drafted.method)
      or is_backed_by(none, owners_of(state, ads_for(state, year, job)), drafted.method)
  } by {
    backs_job(none, job, state, base_year, base_jobs, numbers, drafted.method)
    backs_job(none, job, state, year, jobs, numbers, drafted.method)
  }
}
