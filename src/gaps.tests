import ./brute_force { Need, Qualifications, most_places, only }

test "the only qualified person is named" {
  expect find_gaps([1], [[0], []], [false, true]) == [
    Gap { roles: [0], needed: 1, working: 0, named: [0], group: [], from_group: 0, unfilled: 0 },
  ]
}

test "a gap that two people could have covered is the group's" {
  expect find_gaps([2], [[0], [0], [0]], [false, true, false]) == [
    Gap { roles: [0], needed: 2, working: 1, named: [], group: [0, 2], from_group: 1, unfilled: 0 },
  ]
}

test "one worker with two qualifications leaves a gap that either trade could have covered" {
  expect find_gaps([1, 1], [[0, 1], [0], [1]], [true, false, false]) == [
    Gap {
      roles: [0, 1],
      needed: 2,
      working: 1,
      named: [],
      group: [1, 2],
      from_group: 1,
      unfilled: 0,
    },
  ]
}

test "unrelated roles get separate gaps, and a place that nobody could fill is counted" {
  expect find_gaps([1, 2], [[0], [0], [1]], [false, false, false]) == [
    Gap { roles: [0], needed: 1, working: 0, named: [], group: [0, 1], from_group: 1, unfilled: 0 },
    Gap { roles: [1], needed: 2, working: 0, named: [2], group: [], from_group: 0, unfilled: 1 },
  ]
}

test "it agrees with trying every roster" (counts: [Need; 3], crew: [(Qualifications, Bool); 6]) {
  needs: List<Size> = counts.map(count => count)
  qualified = crew.map(member => member.0.list())
  is_working = crew.map(member => member.1)
  gaps = find_gaps(needs, qualified, is_working)

  by_workers = most_places(needs, only(qualified, person => is_working[person]))
  by_all = most_places(needs, qualified)
  expect gaps.sum(gap => gap.needed - gap.working) == needs.sum() - by_workers
  expect gaps.sum(gap => gap.unfilled) == needs.sum() - by_all
  for gap in gaps {
    expect gap.working < gap.needed
    expect if gap.group.is_empty() {
      gap.from_group == 0
    } else {
      0 < gap.from_group < gap.group.size
    }
  }

  for person in 0..crew.size {
    with_person = most_places(needs, only(qualified, each => is_working[each] or each == person))
    without_person = most_places(needs, only(qualified, each => each != person))
    must = not is_working[person] and without_person < by_all
    expect gaps.count(gap => gap.named.has(person)) == Int(must)
    expect gaps.count(gap => gap.group.has(person)) == Int(with_person > by_workers and not must)
  }
}

// Tries each way of sending some of the group back to rest, while everyone else works.
fn fewest_from(group: [Person], needs: [Size], qualified: [List<Role>]) -> Int {
  first = group.first() else return 0
  with_first = 1 + fewest_from(group[1..], needs, qualified)
  others = only(qualified, person => person != first)
  if most_places(needs, others) < most_places(needs, qualified) { return with_first }
  min(with_first, fewest_from(group[1..], needs, others))
}

test "each gap's own counts are right" (counts: [Need; 3], crew: [(Qualifications, Bool); 6]) {
  needs: List<Size> = counts.map(count => count)
  qualified = crew.map(member => member.0.list())
  is_working = crew.map(member => member.1)
  gaps = find_gaps(needs, qualified, is_working)
  for gap in gaps {
    own_needs = List<Size>.filled_by(3, role => if gap.roles.has(role) { needs[role] } else { 0 })
    expect gap.needed == own_needs.sum()
    expect gap.working == most_places(own_needs, only(qualified, person => is_working[person]))
    expect gap.unfilled == gap.needed - most_places(own_needs, qualified)
    expect gap.from_group == fewest_from(gap.group, needs, qualified)
  }

  // Roles that one person links are in one gap, and a gap can't be split between its roles.
  for roles in qualified {
    expect gaps.count(gap => gap.roles.any(role => roles.has(role))) <= 1
  }

  for gap in gaps {
    if gap.roles.size == 1 { continue }
    for role in gap.roles {
      expect qualified.any(held => held.has(role) and held.count(each => gap.roles.has(each)) > 1)
    }
  }
}
