part of gaps

// ## Why nobody else's rest is needed
// The workers who hold the roles that aren't short fill those roles, and aren't qualified for any
// that is. So any roster can hand those roles back to them, and keep its own people in the others.

spec fn is_short_post(post: Role?, is_short: [Bool]) -> Bool {
  post is some(role) and is_short.get(role) == true
}

spec fn can_take_short(roles: [Role], is_short: [Bool]) -> Bool {
  any role in roles { is_short.get(role) == true }
}

// If this person holds a role that isn't short, they couldn't move to one that is.
spec fn stays_put(person: Int, posts: [Role?], workers: [List<Role>], is_short: [Bool]) -> Bool {
  if 0 <= person < posts.size
      and posts[person] is not none
      and not is_short_post(posts[person], is_short) {
    person < workers.size and not can_take_short(workers[person], is_short)
  }
}

spec fn handed_back(posts: [Role?], recorded: [Role?], is_short: [Bool]) -> List<Role?> {
  require posts.size == recorded.size
  claim result.size == posts.size
  claim every person, post in result {
    post
      == if is_short_post(posts[person], is_short) {
        posts[person]
      } else if is_short_post(recorded[person], is_short) {
        none
      } else {
        recorded[person]
      }
  }

  last = posts.size - 1
  if last < 0 { return [] }
  post: Role? = if is_short_post(posts[last], is_short) {
    posts[last]
  } else if is_short_post(recorded[last], is_short) {
    none
  } else {
    recorded[last]
  }

  handed_back(posts[..last], recorded[..last], is_short) + [post]
}

proof fn same_holders(a: [Role?], b: [Role?], role: Int) {
  require a.size == b.size, every person, post in a { (post == role) == (b[person] == role) }
  claim a.count(post => post == role) == b.count(post => post == role)

  if a.size > 0 { same_holders(a[..a.size - 1], b[..b.size - 1], role) }
}

proof fn nobody_else_is_needed(
  posts: [Role?],
  recorded: [Role?],
  is_short: [Bool],
  needs: [Size],
  qualified: [List<Role>],
  is_working: [Bool],
  gaps: [Gap],
) {
  require is_lawful(posts, needs, qualified), is_lawful(recorded, needs, qualified)
  require posts.size <= 1 << 48, is_short.size == needs.size, is_working.size == qualified.size
  require only_uses(recorded, is_working)
  require every role, need in needs {
    is_short[role] or recorded.count(post => post == role) >= need
  }

  require every person in 0..recorded.size { stays_put(person, recorded, qualified, is_short) }
  require every person, held in qualified {
    if not is_working[person] and can_take_short(held, is_short) {
      is_named(gaps, person) or is_in_group(gaps, person)
    }
  }

  claim any lean: List<Role?> {
    is_lawful(lean, needs, qualified) and does_as_well(lean, posts, needs, is_working, gaps)
  }

  merged = handed_back(posts, recorded, is_short)
  prove every person, post in posts {
    if is_short_post(post, is_short) {
      can_take_short(qualified[person], is_short)
        and stays_put(person, recorded, qualified, is_short)
    }
  }

  prove every role in 0..needs.size {
    merged.count(post => post == role)
      == if is_short[role] {
        posts.count(post => post == role)
      } else {
        recorded.count(post => post == role)
      }
  } by {
    if is_short[role] {
      same_holders(merged, posts, role)
    } else {
      same_holders(merged, recorded, role)
    }
  }

  prove is_lawful(merged, needs, qualified)
  prove does_as_well(merged, posts, needs, is_working, gaps)
}
