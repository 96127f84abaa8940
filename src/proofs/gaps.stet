part of gaps

// ## Why nobody else's rest is needed
// The workers who hold the roles that aren't short fill those roles, and aren't qualified for any
// that is. So any roster can hand those roles back to them, and keep its own people in the others.

spec fn is_short_post(post: Role?, is_short: [Bool]) -> Bool {
  post is some(role) and is_short.get(role) == true
}

spec fn can_take_short(roles: [Role], is_short: [Bool]) -> Bool {
  any role in roles { is_short.get(role) == true }
}

// If this person holds a role that isn't short, they couldn't move to one that is.
spec fn stays_put(person: Int, posts: [Role?], workers: [List<Role>], is_short: [Bool]) -> Bool {
  if 0 <= person < posts.size
      and posts[person] is not none
      and not is_short_post(posts[person], is_short) {
    person < workers.size and not can_take_short(workers[person], is_short)
  }
}

spec fn handed_back(posts: [Role?], recorded: [Role?], is_short: [Bool]) -> List<Role?> {
  require posts.size == recorded.size
  claim result.size == posts.size
  claim every person, post in result {
    post
      == if is_short_post(posts[person], is_short) {
        posts[person]
      } else if is_short_post(recorded[person], is_short) {
        none
      } else {
        recorded[person]
      }
  }

  last = posts.size - 1
  if last < 0 { return [] }
  post: Role? = if is_short_post(posts[last], is_short) {
    posts[last]
  } else if is_short_post(recorded[last], is_short) {
    none
  } else {
    recorded[last]
  }

  handed_back(posts[..last], recorded[..last], is_short) + [post]
}

proof fn same_holders(a: [Role?], b: [Role?], role: Int) {
  require a.size == b.size, every person, post in a { (post == role) == (b[person] == role) }
  claim a.count(post => post == role) == b.count(post => post == role)

  if a.size > 0 { same_holders(a[..a.size - 1], b[..b.size - 1], role) }
}

proof fn nobody_else_is_needed(
  posts: [Role?],
  recorded: [Role?],
  is_short: [Bool],
  needs: [Size],
  qualified: [List<Role>],
  is_working: [Bool],
  gaps: [Gap],
) {
  require is_lawful(posts, needs, qualified), is_lawful(recorded, needs, qualified)
  require posts.size <= 1 << 48, is_short.size == needs.size, is_working.size == qualified.size
  require only_uses(recorded, is_working)
  require every role, need in needs {
    is_short[role] or recorded.count(post => post == role) >= need
  }

  require every person in 0..recorded.size { stays_put(person, recorded, qualified, is_short) }
  require every person, held in qualified {
    if not is_working[person] and can_take_short(held, is_short) {
      is_named(gaps, person) or is_in_group(gaps, person)
    }
  }

  claim any lean: List<Role?> {
    is_lawful(lean, needs, qualified) and does_as_well(lean, posts, needs, is_working, gaps)
  }

  merged = handed_back(posts, recorded, is_short)

  prove every role in 0..needs.size {
    merged.count(post => post == role)
      == if is_short[role] {
        posts.count(post => post == role)
      } else {
        recorded.count(post => post == role)
      }
  } by {
    // A short role keeps the roster's own people, and any other gets the workers back.
    same_holders(merged, if is_short[role] { posts } else { recorded }, role)
  }
}

// ## Why everyone who's listed would have helped
// The workers can be moved about until any one short role has an empty place, without filling fewer
// places. Anyone else who's qualified for that role could then take it.

spec fn opens(
  moved: [Role?],
  role: Int,
  is_short: [Bool],
  posts: [Role?],
  needs: [Size],
  workers: [List<Role>],
) -> Bool {
  is_lawful(moved, needs, workers)
    and moved.size == posts.size
    and places_filled(moved) == places_filled(posts)
    and 0 <= role < needs.size
    and moved.count(post => post == role) < needs[role]
    and every person, post in posts { moved[person] == post or is_short_post(post, is_short) }
}

spec fn can_be_opened(
  role: Int,
  is_short: [Bool],
  posts: [Role?],
  needs: [Size],
  workers: [List<Role>],
) -> Bool {
  any moved: List<Role?> { opens(moved, role, is_short, posts, needs, workers) }
}

spec fn can_all_be_opened(
  is_short: [Bool],
  posts: [Role?],
  needs: [Size],
  workers: [List<Role>],
) -> Bool {
  every role in 0..is_short.size {
    if is_short[role] { can_be_opened(role, is_short, posts, needs, workers) }
  }
}

proof fn one_more_can_be_opened(
  is_short: [Bool],
  posts: [Role?],
  needs: [Size],
  workers: [List<Role>],
  person: Person,
  role: Role,
) {
  require can_all_be_opened(is_short, posts, needs, workers), is_lawful(posts, needs, workers)
  require person < posts.size, posts[person] == role, role < is_short.size, not is_short[role]
  require can_take_short(workers[person], is_short)
  claim can_all_be_opened(is_short.with_item_at(role, true), posts, needs, workers)

  grown = is_short.with_item_at(role, true)
  if workers[person].first_where(each => is_short.get(each) == true) is some(to) {
    prove every moved: List<Role?> {
      if opens(moved, to, is_short, posts, needs, workers) {
        can_be_opened(role, grown, posts, needs, workers)
      }
    } by {
      prove opens(moved.with_item_at(person, to), role, grown, posts, needs, workers)
    }
  }
}

proof fn opening_is_filled(
  person: Person,
  is_short: [Bool],
  posts: [Role?],
  needs: [Size],
  workers: [List<Role>],
  qualified: [List<Role>],
  is_working: [Bool],
) {
  require can_all_be_opened(is_short, posts, needs, workers)
  require workers.size == qualified.size, is_working.size == qualified.size
  require every each, roles in workers {
    if is_working[each] { roles == qualified[each] } else { roles.is_empty() }
  }

  require every alone: List<Role?> {
    if is_lawful(alone, needs, workers) { places_filled(alone) <= places_filled(posts) }
  }

  require person < qualified.size,
    not is_working[person],
    can_take_short(qualified[person], is_short)
  claim would_help(person, needs, qualified, is_working)

  prove every alone: List<Role?> {
    if is_lawful(alone, needs, qualified) and only_uses(alone, is_working) {
      is_lawful(alone, needs, workers)
    }
  }

  if qualified[person].first_where(each => is_short.get(each) == true) is some(role) {
    prove every moved: List<Role?> {
      if opens(moved, role, is_short, posts, needs, workers) {
        would_help(person, needs, qualified, is_working)
      }
    } by {
      helped = moved.with_item_at(person, role)
      prove is_lawful(helped, needs, qualified)
    }
  }
}
