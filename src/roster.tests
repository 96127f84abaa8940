import ./brute_force { Need, Qualifications, most_places, only }

test "one person can't fill two roles" {
  expect fullest([1, 1], [[0, 1]]) == Roster { posts: [0], is_essential: [true] }
}

test "people change roles to make room for someone who's only qualified for one" {
  expect fullest([1, 1, 1], [[0, 1], [1, 2], [0]]).posts == [1, 2, 0]
}

test "a chain of people move if the first draft left a place that could be filled" {
  expect fullest([1, 1, 1, 1], [[1, 2], [2, 3], [0, 1], [0, 1]]).posts == [2, 3, 0, 1]
}

test "nobody is essential if a chain of swaps could free each of them" {
  expect fullest([1, 1], [[0], [0, 1], [1]]).is_essential == [false, false, false]
}

test "it agrees with trying every roster" (counts: [Need; 3], crew: [Qualifications; 6]) {
  needs: List<Size> = counts.map(count => count)
  qualified = crew.map(member => member.list())
  roster = fullest(needs, qualified)
  most = most_places(needs, qualified)
  expect roster.posts.count(post => post is not none) == most
  for role, need in needs { expect roster.posts.count(post => post == role) <= need }
  for person, post in roster.posts {
    if post is some(role) { expect qualified[person].has(role) }
    most_without = most_places(needs, only(qualified, other => other != person))
    expect roster.is_essential[person] == (most_without < most)
  }
}
