// Groups of jobs, and the order in which a thin one is widened.
import ./hierarchy { Hierarchy }

// An occupation in a region, with everything below either of them. A *job* is a Group that stands
// for just the advertisements with exactly these two codes.
pub data Group { occupation: Text, region: Text }

pub data Classification { occupations: Hierarchy, regions: Hierarchy }

pub fn Classification.has(self, group: Group) -> Bool {
  @occupations.nodes.has(group.occupation) and @regions.nodes.has(group.region)
}

pub spec fn Classification.contains(self, wider: Group, group: Group) -> Bool {
  opaque

  @occupations.is_within(group.occupation, wider.occupation)
    and @regions.is_within(group.region, wider.region)
}

// Whether `first` is to be tried before `later` when the group is widened. The job says more about
// pay than the place does, so every wider region comes before a wider occupation.
pub spec fn Classification.prefers(self, group: Group, first: Group, later: Group) -> Bool {
  if first.occupation == later.occupation {
    @regions.reaches_first(group.region, first.region, later.region)
  } else {
    @occupations.reaches_first(group.occupation, first.occupation, later.occupation)
  }
}

// The group itself, and then each group that contains it, in the order to try them.
//
// Released editions are read in this order too. To use another, store the choice in the Method.
pub fn Classification.widenings(self, group: Group) -> List<Group> {
  claim result.size >= 1 and result[0] == group
  claim every wider in result { @contains(wider, group) }
  claim every wider: Group { result.has(wider) == @contains(wider, group) }
  claim result.all_distinct(wider => wider)
  claim every j in 0..result.size {
    every i in 0..j { @prefers(group, result[i], result[j]) }
  }

  occupations = @occupations.lineage(group.occupation)
  regions = @regions.lineage(group.region)
  var groups = List<Group>()
  for at, occupation in occupations {
    invariant if at == 0 { groups.is_empty() } else { groups.first() == group }
    invariant every wider: Group {
      groups.has(wider) == (occupations[..at].has(wider.occupation) and regions.has(wider.region))
    }

    invariant every j in 0..groups.size {
      every i in 0..j { @prefers(group, groups[i], groups[j]) }
    }

    row = regions.map(region => Group { occupation, region })
    prove not occupations[..at].has(occupation)
    prove every wider in row { not groups.has(wider) }
    prove every earlier in groups {
      every wider in row { @prefers(group, earlier, wider) }
    }

    groups.append(row)
  }

  groups
}

// For each group that contains any of these jobs, their positions in the list.
pub fn Classification.gather(self, jobs: [Group]) -> Map<Group, List<Size>> {
  claim every group: Group {
    result.has(group) == not @positions_in(group, jobs, jobs.size).is_empty()
  }

  claim every group, members in result { members == @positions_in(group, jobs, jobs.size) }

  var members = Map<Group, List<Size>>()
  for at, job in jobs {
    invariant every group: Group { @is_gathered(members, group, jobs, at) }

    wider = @widenings(job)
    for done, group in wider {
      invariant every other: Group {
        @is_gathered(members, other, jobs, if wider[..done].has(other) { at + 1 } else { at })
      }

      members.get_or_insert(group, []).push(at)
    }
  }

  members
}

// Which of the first `count` jobs are in the group.
pub spec fn Classification.positions_in(self, group: Group, jobs: [Group], count: Int) -> [Int] {
  claim every at in result { 0 <= at < count and at < jobs.size }

  if count <= 0 or count > jobs.size { return [] }
  earlier = @positions_in(group, jobs, count - 1)
  if @contains(group, jobs[count - 1]) { earlier + [count - 1] } else { earlier }
}

spec fn Classification.is_gathered(
  self,
  members: Map<Group, List<Size>>,
  group: Group,
  jobs: [Group],
  count: Int,
) -> Bool {
  positions = @positions_in(group, jobs, count)
  match members.get(group) {
    some(found) => found.size > 0 and found == positions
    none => positions.is_empty()
  }
}
