// Groups of jobs, and the order in which a thin one is widened.
import ./hierarchy { Hierarchy }

// An occupation in a region, with everything below either of them. A *job* is a Group that stands
// for just the advertisements with exactly these two codes.
pub data Group { occupation: Text, region: Text }

pub data Classification { occupations: Hierarchy, regions: Hierarchy }

pub fn Classification.has(self, group: Group) -> Bool {
  @occupations.nodes.has(group.occupation) and @regions.nodes.has(group.region)
}

pub fn Classification.contains(self, wider: Group, group: Group) -> Bool {
  @occupations.lineage(group.occupation).has(wider.occupation)
    and @regions.lineage(group.region).has(wider.region)
}

// The group itself, and then each group that contains it, in the order to try them. The job says
// more about pay than the place does, so every wider region comes before a wider occupation.
//
// Released editions are read in this order too. To use another, store the choice in the Method.
pub fn Classification.widenings(self, group: Group) -> List<Group> {
  claim result.size >= 1 and result[0] == group
  claim every wider in result { @contains(wider, group) }

  regions = @regions.lineage(group.region)
  var groups = List<Group>()
  for at, occupation in @occupations.lineage(group.occupation) {
    invariant if at == 0 { groups.is_empty() } else { groups.first() == group }

    groups.append(regions.map(region => Group { occupation, region }))
  }

  groups
}

// For each group that contains any of these jobs, their positions in the list.
pub fn Classification.gather(self, jobs: [Group]) -> Map<Group, List<Size>> {
  var members = Map<Group, List<Size>>()
  for at, job in jobs {
    for group in @widenings(job) { members.get_or_insert(group, []).push(at) }
  }

  members
}
