// Compares, for one moment, the roles that were needed with the people recorded as working.
import graph
import ./roster { Person, Role }

// Some roles that needed more people than were recorded as working in them. The places are shared
// out as `needed == working + named.size + from_group + unfilled`.
pub data Gap {
  roles: List<Role>,
  needed: Int,
  working: Int,         // how many were recorded as working, and qualified for any of the roles
  named: List<Person>,  // Nobody else could have covered for these people.
  group: List<Person>,  // Any of these could have covered, and none of them had to.
  from_group: Int,      // how many of the group must have worked
  unfilled: Int,        // the places that even the whole crew couldn't have filled
}

// Returns no gaps if those who were working could fill every place. Roles that no person links get
// gaps of their own.
pub fn find_gaps(needs: [Size], qualified: [List<Role>], is_working: [Bool]) -> List<Gap> {
  workers = List<List<Role>>.filled_by(qualified.size, person => if is_working[person] {
    qualified[person]
  } else {
    []
  })

  is_short = short_roles(needs, workers, roster.fullest(needs, workers).posts)
  if not is_short.has(true) { return [] }

  best = roster.fullest(needs, qualified)
  linked_roles(is_short, qualified)
    .map(roles => describe(roles, needs, qualified, is_working, best))
}

// Marks each role in which one more person would help. It has an empty place, or one of its holders
// could move to such a role.
fn short_roles(needs: [Size], workers: [List<Role>], posts: [Role?]) -> List<Bool> {
  var is_short = List.filled_by(needs.size, role => roster.holders(posts, role) < needs[role])
  loop {
    var has_grown = false
    for person, post in posts {
      if post is some(role) and not is_short[role] and workers[person].any(to => is_short[to]) {
        is_short[role] = true
        has_grown = true
      }
    }

    if not has_grown { return is_short }
  }
}

// Splits the short roles into sets, so that nobody is qualified for roles in two of them.
fn linked_roles(is_short: [Bool], qualified: [List<Role>]) -> List<List<Role>> {
  var links = graph.UnionFind.new()
  for roles in qualified {
    short = roles.filter(role => is_short[role])
    for role in short { _ = links.union(short[0], role) }
  }

  var sets = Map<Size, List<Role>>()
  for role, is_included in is_short {
    if is_included { sets.get_or_insert(links.find(role), []).push(role) }
  }

  sets.values()
}

fn describe(
  roles: [Role],
  needs: [Size],
  qualified: [List<Role>],
  is_working: [Bool],
  best: roster.Roster,
) -> Gap {
  var working = 0, named = List<Person>(), group = List<Person>()
  for person, held in qualified {
    if not held.any(role => roles.has(role)) { continue }
    if is_working[person] {
      working += 1
    } else if best.is_essential[person] {
      named.push(person)
    } else {
      group.push(person)
    }
  }

  needed = roles.sum(role => needs[role])
  filled = roles.sum(role => roster.holders(best.posts, role))
  from_group = filled - working - named.size
  Gap { roles, needed, working, named, group, from_group, unfilled: needed - filled }
}
