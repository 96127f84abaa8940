// Compares, for one moment, the roles that were needed with the people recorded as working.
part proofs/gaps

import graph
import ./roster { Person, Role, can_spare, is_complete, is_lawful, places_filled }

// Some roles that needed more people than were recorded as working in them. The places are shared
// out as `needed == working + named.size + from_group + unfilled`.
pub data Gap {
  roles: List<Role>,
  needed: Int,
  working: Int,         // how many were recorded as working, and qualified for any of the roles
  named: List<Person>,  // Nobody else could have covered for these people.
  group: List<Person>,  // Any of these could have covered, and none of them had to.
  from_group: Int,      // how many of the group must have worked
  unfilled: Int,        // the places that even the whole crew couldn't have filled
}

// These posts fill every place, each with a different person who's qualified for it.
spec fn fills_all(posts: [Role?], needs: [Size], qualified: [List<Role>]) -> Bool {
  is_lawful(posts, needs, qualified) and is_complete(posts, needs)
}

spec fn only_uses(posts: [Role?], is_working: [Bool]) -> Bool {
  every person, post in posts { post is none or is_working.get(person) == true }
}

spec fn is_named(gaps: [Gap], person: Int) -> Bool {
  any gap in gaps {
    any each in gap.named { each == person }
  }
}

spec fn is_in_group(gaps: [Gap], person: Int) -> Bool {
  any gap in gaps {
    any each in gap.group { each == person }
  }
}

// `lean` staffs each role as well as `posts` does. Apart from the workers, it only uses people who
// are in `posts`, and whom a gap lists.
spec fn does_as_well(
  lean: [Role?],
  posts: [Role?],
  needs: [Size],
  is_working: [Bool],
  gaps: [Gap],
) -> Bool {
  (every role in 0..needs.size {
    lean.count(post => post == role) >= posts.count(post => post == role)
  })
    and every person, post in lean {
      post is none
        or is_working.get(person) == true
        or (person < posts.size
          and posts[person] is not none
          and (is_named(gaps, person) or is_in_group(gaps, person)))
    }
}

// With this one person more, the workers could have filled more places than they could alone.
spec fn would_help(
  person: Int,
  needs: [Size],
  qualified: [List<Role>],
  is_working: [Bool],
) -> Bool {
  any helped: List<Role?> {
    is_lawful(helped, needs, qualified)
      and (every each, post in helped {
        post is none or each == person or is_working.get(each) == true
      })
      and every alone: List<Role?> {
        if is_lawful(alone, needs, qualified) and only_uses(alone, is_working) {
          places_filled(alone) < places_filled(helped)
        }
      }
  }
}

// Roles that no person links get gaps of their own.
pub fn find_gaps(needs: [Size], qualified: [List<Role>], is_working: [Bool]) -> List<Gap> {
  require is_working.size == qualified.size

  // There's a gap exactly if those who were working couldn't have filled every place.
  claim result.is_empty() == any posts: List<Role?> {
    fills_all(posts, needs, qualified) and only_uses(posts, is_working)
  }

  // Nobody is named if the places could all have been filled without them.
  claim every posts: List<Role?> {
    if fills_all(posts, needs, qualified) {
      every gap in result {
        every person in gap.named { person < posts.size and posts[person] is not none }
      }
    }
  }

  // Even if the whole crew is too few, any roster that leaves out a named person can be bettered.
  claim every posts: List<Role?> {
    every person, post in posts {
      if is_lawful(posts, needs, qualified) and post is none and is_named(result, person) {
        any other: List<Role?> {
          is_lawful(other, needs, qualified) and places_filled(other) > places_filled(posts)
        }
      }
    }
  }

  // Everyone who had to work is named: any roster can be matched without each of the others.
  claim every posts: List<Role?> {
    every person, is_at_work in is_working {
      if is_lawful(posts, needs, qualified) and not is_at_work and not is_named(result, person) {
        can_spare(person, places_filled(posts), needs, qualified)
      }
    }
  }

  // However the roles were really staffed, nobody else's rest was needed for it.
  claim every posts: List<Role?> {
    if is_lawful(posts, needs, qualified) {
      any lean: List<Role?> {
        is_lawful(lean, needs, qualified) and does_as_well(lean, posts, needs, is_working, result)
      }
    }
  }

  // Nobody's rest is put in doubt unless their work would have made a difference.
  claim every person: Person {
    if is_named(result, person) or is_in_group(result, person) {
      would_help(person, needs, qualified, is_working)
    }
  }

  workers = List<List<Role>>.filled_by(qualified.size, person => if is_working[person] {
    qualified[person]
  } else {
    []
  })

  recorded = roster.fullest(needs, workers)
  staffed = roster.holders(recorded.posts, needs.size)
  is_vacant = List.filled_by(needs.size, role => staffed[role] < needs[role])
  if not is_vacant.has(true) {
    prove every posts: List<Role?> {
      if is_lawful(posts, needs, qualified) {
        places_filled(posts) <= places_filled(recorded.posts)
      }
    } by {
      roster.complete_fills_most(recorded.posts, posts, needs, qualified)
    }

    return []
  }

  // If the workers could have filled every place, their fullest roster would have no vacancy.
  prove every posts: List<Role?> {
    if fills_all(posts, needs, qualified) and only_uses(posts, is_working) {
      is_complete(recorded.posts, needs)
    }
  } by {
    roster.complete_fills_most(posts, recorded.posts, needs, workers)
  }

  best = roster.fullest(needs, qualified)
  prove every posts: List<Role?> {
    if fills_all(posts, needs, qualified) {
      every person, post in posts { post is not none or not best.is_essential[person] }
    }
  } by {
    roster.complete_fills_most(posts, best.posts, needs, qualified)
  }

  is_short = short_roles(is_vacant, workers, recorded.posts, proof_only(needs))
  sets = linked_roles(is_short, qualified)
  gaps = sets.map(roles => describe(roles, needs, qualified, is_working, best))
  prove every person, held in qualified {
    if not is_working[person] and can_take_short(held, is_short) {
      is_named(gaps, person) or is_in_group(gaps, person)
    }
  }

  prove every posts: List<Role?> {
    if is_lawful(posts, needs, qualified) {
      any lean: List<Role?> {
        is_lawful(lean, needs, qualified) and does_as_well(lean, posts, needs, is_working, gaps)
      }
    }
  } by {
    nobody_else_is_needed(posts, recorded.posts, is_short, needs, qualified, is_working, gaps)
  }

  prove every person, is_at_work in is_working {
    if not is_at_work and not is_named(gaps, person) {
      can_spare(person, places_filled(best.posts), needs, qualified)
    }
  } by {
    prove every lean: List<Role?> {
      if is_lawful(lean, needs, qualified)
          and does_as_well(lean, best.posts, needs, is_working, gaps) {
        places_filled(lean) >= places_filled(best.posts)
      }
    } by {
      roster.no_fewer_in_all(lean, best.posts, needs, qualified)
    }
  }

  prove every person: Person {
    if is_named(gaps, person) or is_in_group(gaps, person) {
      would_help(person, needs, qualified, is_working)
    }
  } by {
    prove person < qualified.size
      and not is_working[person]
      and can_take_short(qualified[person], is_short)
    opening_is_filled(person, is_short, recorded.posts, needs, workers, qualified, is_working)
  }

  gaps
}

// Marks each role in which one more person would help. It has an empty place, or one of its holders
// could move to such a role.
fn short_roles(
  is_vacant: [Bool],
  workers: [List<Role>],
  posts: [Role?],
  needs: ProofOnly<List<Size>>,
) -> List<Bool> {
  proved require is_lawful(posts, needs, workers), is_vacant.size == needs.size
  proved require every role, need in needs {
    is_vacant[role] == (posts.count(post => post == role) < need)
  }

  claim can_all_be_opened(result, posts, needs, workers)
  claim result.size == is_vacant.size
  claim every role, is_included in is_vacant {
    if is_included { result[role] }
  }

  claim every person in 0..posts.size { stays_put(person, posts, workers, result) }

  var is_short = copy is_vacant
  loop {
    // The workers can be moved about to leave a place empty in any role that's marked so far.
    invariant can_all_be_opened(is_short, posts, needs, workers)

    var has_grown = false
    for person, post in posts {
      invariant has_grown or every done in 0..person { stays_put(done, posts, workers, is_short) }

      if post is some(role) and not is_short[role] and workers[person].any(to => is_short[to]) {
        proof one_more_can_be_opened(is_short, posts, needs, workers, person, role)
        is_short[role] = true
        has_grown = true
      }
    }

    if not has_grown { return is_short }
  }
}

// Splits the short roles into sets, so that nobody is qualified for roles in two of them.
fn linked_roles(is_short: [Bool], qualified: [List<Role>]) -> List<List<Role>> {
  claim every roles in result {
    every role in roles { is_short.get(role) == true }
  }

  claim every role, is_included in is_short {
    if is_included {
      any roles in result { roles.has(role) }
    }
  }

  var links = graph.UnionFind.new()
  for roles in qualified {
    short = roles.filter(role => is_short[role])
    for role in short { _ = links.union(short[0], role) }
  }

  var sets = Map<Size, List<Role>>()
  for role, is_included in is_short {
    invariant every _, roles in sets {
      every each in roles { is_short.get(each) == true }
    }

    invariant every done in 0..role {
      if is_short[done] {
        any _, roles in sets { roles.has(done) }
      }
    }

    if is_included { sets.get_or_insert(links.find(role), []).push(role) }
  }

  sets.values()
}

spec fn could_cover(
  person: Int,
  roles: [Role],
  qualified: [List<Role>],
  is_working: [Bool],
) -> Bool {
  0 <= person < qualified.size
    and is_working.get(person) == false
    and any role in qualified[person] { roles.has(role) }
}

fn describe(
  roles: [Role],
  needs: [Size],
  qualified: [List<Role>],
  is_working: [Bool],
  best: roster.Roster,
) -> Gap {
  claim every person: Person {
    result.named.has(person)
      == (could_cover(person, roles, qualified, is_working)
        and best.is_essential.get(person) == true)
  }

  claim every person: Person {
    result.group.has(person)
      == (could_cover(person, roles, qualified, is_working)
        and best.is_essential.get(person) == false)
  }

  var working = 0, named = List<Person>(), group = List<Person>()
  for person, held in qualified {
    if not held.any(role => roles.has(role)) { continue }
    if is_working[person] {
      working += 1
    } else if best.is_essential[person] {
      named.push(person)
    } else {
      group.push(person)
    }
  }

  needed = roles.sum(role => needs[role])
  staffed = roster.holders(best.posts, needs.size)
  filled = roles.sum(role => staffed[role])
  from_group = filled - working - named.size
  Gap { roles, needed, working, named, group, from_group, unfilled: needed - filled }
}
