// Drafts a guide from what's stored.
import ./groups { Classification, Group }
import ./guide { Guide, Jobs }
import ./hierarchy { Hierarchy, Kind }
import ./ranges { Method, Offer }
import ./state { State }

// Both years are read with today's hierarchies and the same method, so neither can pass for a
// change in pay.
pub fn draft(state: State, base_year: Int, year: Int, method: Method) -> Guide {
  classification = Classification {
    occupations: hierarchy_of(state, :occupations),
    regions: hierarchy_of(state, :regions),
  }

  owners = number_by_owner(hierarchy_of(state, :employers))
  guide.draft(
    method,
    classification,
    jobs_in(state, base_year, owners),
    jobs_in(state, year, owners),
  )
}

fn hierarchy_of(state: State, kind: Kind) -> Hierarchy {
  rows = state.nodes.all().under(kind.name).to_list()
  Hierarchy { nodes: Map.of(rows, (((_, code), node)) => (code, node)) }
}

// Gives two employers the same number if they have the same ultimate owner.
fn number_by_owner(employers: Hierarchy) -> Map<Text, Int> {
  var owners = Map<Text, Int>(), numbers = Map<Text, Int>()
  for code, _ in employers.nodes {
    lineage = employers.lineage(code)
    next = owners.size
    numbers[code] = owners.get_or_insert(lineage[lineage.size - 1], next)
  }

  numbers
}

fn jobs_in(state: State, year: Int, owners: Map<Text, Int>) -> Jobs {
  var jobs = Jobs()
  for row in state.advertisements.all_with_key(it => it.year, year) {
    advertisement = row.value()
    employer = owners.get(advertisement.employer) else panic("an advertisement's codes are defined")
    job = Group { occupation: advertisement.occupation, region: advertisement.region }
    jobs.get_or_insert(job, []).push(Offer { employer, salary: advertisement.pay.salary() })
  }

  jobs
}
