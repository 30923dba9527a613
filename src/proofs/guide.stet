// Lemmas that tie the positions from `gather` to the groups' offers and basket jobs.
part of guide

spec fn offers_at(jobs: Jobs, positions: [Int]) -> [Offer] {
  positions.flat_map(at => jobs.entry_list().get(at)?.value else [])
}

proof fn gathers_offers(classification: Classification, jobs: Jobs, group: Group, count: Int) {
  require 0 <= count <= jobs.size
  claim offers_at(jobs, classification.positions_in(group, jobs.keys(), count))
    == jobs.entry_list()[..count]
      .flat_map(job => if classification.contains(group, job.key) { job.value } else { [] })

  if count > 0 { gathers_offers(classification, jobs, group, count - 1) }
}

proof fn gathers_basket(
  classification: Classification,
  basket: [BasketJob],
  jobs: [Group],
  group: Group,
  count: Int,
) {
  require 0 <= count <= basket.size, jobs == basket.map(entry => entry.job)
  claim classification.positions_in(group, jobs, count).map(at => basket[at])
    == basket[..count].filter(entry => classification.contains(group, entry.job))

  if count > 0 {
    gathers_basket(classification, basket, jobs, group, count - 1)
  }
}
