part of roster

// ## Why no roster is better
// Once the search ends, each role with a relief is full, so no roster has more people in those.
// Everyone who's qualified for any other role holds such a role already, so no roster has more
// people in those either, and one that leaves any of them out has fewer.

spec fn has_relief(role: Int, reliefs: [Person?]) -> Bool {
  0 <= role < reliefs.size and reliefs[role] is not none
}

spec fn is_tied(post: Role?, reliefs: [Person?]) -> Bool {
  post is some(role) and not has_relief(role, reliefs)
}

spec fn are_qualified(reliefs: [Person?], qualified: [List<Role>]) -> Bool {
  every role, relief in reliefs {
    if relief is some(person) { person < qualified.size and qualified[person].has(role) }
  }
}

// If this person is free, each role that they could take has a relief.
spec fn has_offered(posts: [Role?], person: Int, roles: [Role], reliefs: [Person?]) -> Bool {
  0 <= person < posts.size
    and (is_tied(posts[person], reliefs) or every role in roles { has_relief(role, reliefs) })
}

spec fn are_full(posts: [Role?], needs: [Size], reliefs: [Person?]) -> Bool {
  every role, need in needs {
    if has_relief(role, reliefs) { posts.count(post => post == role) >= need }
  }
}

// How many people hold a role that's below `end` and has a relief.
spec fn relieved_below(posts: [Role?], reliefs: [Person?], end: Int) -> Int {
  posts.count(post => post is some(role) and role < end and has_relief(role, reliefs))
}

proof fn relieved_below_next(posts: [Role?], reliefs: [Person?], role: Int) {
  claim relieved_below(posts, reliefs, role + 1)
    == relieved_below(posts, reliefs, role)
      + if has_relief(role, reliefs) { posts.count(post => post == role) } else { 0 }
}

proof fn no_more_relieved(
  other: [Role?],
  posts: [Role?],
  reliefs: [Person?],
  needs: [Size],
  end: Int,
) {
  require 0 <= end <= needs.size, are_full(posts, needs, reliefs)
  require every role, need in needs { other.count(post => post == role) <= need }
  claim relieved_below(other, reliefs, end) <= relieved_below(posts, reliefs, end)

  if end > 0 {
    no_more_relieved(other, posts, reliefs, needs, end - 1)
    relieved_below_next(other, reliefs, end - 1)  // This count grows by the last role's holders,
    relieved_below_next(posts, reliefs, end - 1)  // and so does this one.
  }
}

proof fn no_more_tied(other: [Role?], posts: [Role?], reliefs: [Person?]) {
  require other.size == posts.size
  require every person, post in other {
    if is_tied(post, reliefs) { is_tied(posts[person], reliefs) }
  }

  claim other.count(post => is_tied(post, reliefs)) <= posts.count(post => is_tied(post, reliefs))
  claim every person, left_out in other {
    if left_out is none and is_tied(posts[person], reliefs) {
      other.count(post => is_tied(post, reliefs)) < posts.count(post => is_tied(post, reliefs))
    }
  }

  if other.size > 0 {
    no_more_tied(other[..other.size - 1], posts[..posts.size - 1], reliefs)
  }
}

proof fn tied_or_relieved(posts: [Role?], reliefs: [Person?]) {
  claim places_filled(posts)
    == posts.count(post => is_tied(post, reliefs)) + relieved_below(posts, reliefs, reliefs.size)
}

proof fn nothing_is_better(
  other: [Role?],
  posts: [Role?],
  is_essential: [Bool],
  reliefs: [Person?],
  needs: [Size],
  qualified: [List<Role>],
) {
  require is_lawful(other, needs, qualified), posts.size == qualified.size
  require reliefs.size == needs.size, are_full(posts, needs, reliefs)
  require every person, roles in qualified { has_offered(posts, person, roles, reliefs) }
  require is_essential.size == posts.size
  require every person, post in posts { is_essential[person] == is_tied(post, reliefs) }
  claim is_no_better(other, posts, is_essential)

  no_more_relieved(other, posts, reliefs, needs, needs.size)
  no_more_tied(other, posts, reliefs)
  tied_or_relieved(other, reliefs)
  tied_or_relieved(posts, reliefs)  // Both totals split into the two parts compared above.
}

// ## Complete rosters

spec fn filled_below(posts: [Role?], end: Int) -> Int {
  posts.count(post => post is some(role) and role < end)
}

proof fn filled_below_next(posts: [Role?], role: Int) {
  claim filled_below(posts, role + 1)
    == filled_below(posts, role) + posts.count(post => post == role)
}

proof fn complete_below(complete: [Role?], posts: [Role?], needs: [Size], end: Int) {
  require 0 <= end <= needs.size, is_complete(complete, needs)
  require every role, need in needs { posts.count(post => post == role) <= need }
  claim filled_below(posts, end) <= filled_below(complete, end)
  claim every role in 0..end {
    if posts.count(post => post == role) < needs[role] {
      filled_below(posts, end) < filled_below(complete, end)
    }
  }

  if end > 0 {
    complete_below(complete, posts, needs, end - 1)
    filled_below_next(complete, end - 1)  // This count grows by the last role's holders,
    filled_below_next(posts, end - 1)     // and so does this one.
  }
}

// A complete roster fills as many places as any other, and more than one that isn't complete.
pub proof fn complete_fills_most(
  complete: [Role?],
  posts: [Role?],
  needs: [Size],
  qualified: [List<Role>],
) {
  require is_lawful(posts, needs, qualified), is_complete(complete, needs)
  claim places_filled(posts) <= places_filled(complete)
  claim is_complete(posts, needs) or places_filled(posts) < places_filled(complete)

  complete_below(complete, posts, needs, needs.size)
}

// A roster that has no fewer people in any role fills no fewer places.
pub proof fn no_fewer_in_all(
  more: [Role?],
  posts: [Role?],
  needs: [Size],
  qualified: [List<Role>],
) {
  require is_lawful(posts, needs, qualified)
  require every role in 0..needs.size {
    more.count(post => post == role) >= posts.count(post => post == role)
  }

  claim places_filled(more) >= places_filled(posts)

  no_fewer_below(more, posts, needs.size)
}

proof fn no_fewer_below(more: [Role?], posts: [Role?], end: Int) {
  require end >= 0,
    every role in 0..end {
      more.count(post => post == role) >= posts.count(post => post == role)
    }

  claim filled_below(more, end) >= filled_below(posts, end)

  if end > 0 {
    no_fewer_below(more, posts, end - 1)
    filled_below_next(more, end - 1)   // This count grows by the last role's holders,
    filled_below_next(posts, end - 1)  // and so does this one.
  }
}

// ## Why a person who isn't essential can be spared
// Following a role's reliefs gives it one holder more, without moving those that it has, and then
// any of them can go.

// `moved` is `posts` after the reliefs have stepped in, one after another, to add one to this role.
spec fn adds_one(
  moved: [Role?],
  role: Int,
  reliefs: [Person?],
  posts: [Role?],
  qualified: [List<Role>],
) -> Bool {
  moved.size == posts.size
    and posts.size == qualified.size
    and (every each in 0..reliefs.size {
      moved.count(post => post == each) == posts.count(post => post == each) + Int(each == role)
    })
    and every person, post in posts {
      moved[person] == post
        or (post != role
          and not is_tied(post, reliefs)
          and moved[person] is some(to)
          and to < reliefs.size
          and qualified[person].has(to))
    }
}

spec fn can_step_in(
  role: Int,
  reliefs: [Person?],
  posts: [Role?],
  qualified: [List<Role>],
) -> Bool {
  any moved: List<Role?> { adds_one(moved, role, reliefs, posts, qualified) }
}

spec fn can_all_step_in(reliefs: [Person?], posts: [Role?], qualified: [List<Role>]) -> Bool {
  every role in 0..reliefs.size {
    if has_relief(role, reliefs) { can_step_in(role, reliefs, posts, qualified) }
  }
}

proof fn one_more_can_step_in(
  reliefs: [Person?],
  posts: [Role?],
  qualified: [List<Role>],
  person: Person,
  role: Role,
) {
  require can_all_step_in(reliefs, posts, qualified),
    posts.size == qualified.size,
    posts.size <= 1 << 48
  require person < posts.size, not is_tied(posts[person], reliefs), qualified[person].has(role)
  require role < reliefs.size, not has_relief(role, reliefs)
  claim can_all_step_in(reliefs.with_item_at(role, person), posts, qualified)

  grown = reliefs.with_item_at(role, person)
  if posts[person] is some(left) {
    prove can_step_in(left, reliefs, posts, qualified)
    prove every moved: List<Role?> {
      if adds_one(moved, left, reliefs, posts, qualified) {
        can_step_in(role, grown, posts, qualified)
      }
    } by {
      prove moved[person] == left
      prove adds_one(moved.with_item_at(person, role), role, grown, posts, qualified)
    }
  } else {
    prove adds_one(posts.with_item_at(person, role), role, grown, posts, qualified)
  }

  prove can_step_in(role, grown, posts, qualified)
  prove every each in 0..reliefs.size {
    if has_relief(each, reliefs) { can_step_in(each, grown, posts, qualified) }
  } by {
    prove can_step_in(each, reliefs, posts, qualified)
    prove every moved: List<Role?> {
      if adds_one(moved, each, reliefs, posts, qualified) {
        adds_one(moved, each, grown, posts, qualified)
      }
    }
  }
}

proof fn free_person_can_be_spared(
  person: Int,
  posts: [Role?],
  reliefs: [Person?],
  needs: [Size],
  qualified: [List<Role>],
) {
  require is_lawful(posts, needs, qualified), 0 <= person < posts.size <= 1 << 48
  require reliefs.size == needs.size, can_all_step_in(reliefs, posts, qualified)
  claim is_tied(posts[person], reliefs) or can_spare(person, places_filled(posts), needs, qualified)

  if posts[person] is some(role) and has_relief(role, reliefs) {
    prove every moved: List<Role?> {
      if adds_one(moved, role, reliefs, posts, qualified) {
        can_spare(person, places_filled(posts), needs, qualified)
      }
    } by {
      other = moved.with_item_at(person, none)

      no_fewer_in_all(other, posts, needs, qualified)
    }
  }
}
