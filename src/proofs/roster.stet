// Why a person who isn't essential can be spared. Following a role's reliefs gives it one holder
// more, without moving those that it has, and then any of them can go.
part of roster

// `moved` is `posts` after the reliefs have stepped in, one after another, to add one to this role.
spec fn adds_one(
  moved: [Role?],
  role: Int,
  reliefs: [Person?],
  posts: [Role?],
  qualified: [List<Role>],
) -> Bool {
  moved.size == posts.size
    and posts.size == qualified.size
    and (every each in 0..reliefs.size {
      moved.count(post => post == each) == posts.count(post => post == each) + Int(each == role)
    })
    and every person, post in posts {
      moved[person] == post
        or (post != role
          and not is_tied(post, reliefs)
          and moved[person] is some(to)
          and to < reliefs.size
          and qualified[person].has(to))
    }
}

spec fn can_step_in(
  role: Int,
  reliefs: [Person?],
  posts: [Role?],
  qualified: [List<Role>],
) -> Bool {
  any moved: List<Role?> { adds_one(moved, role, reliefs, posts, qualified) }
}

spec fn can_all_step_in(reliefs: [Person?], posts: [Role?], qualified: [List<Role>]) -> Bool {
  every role in 0..reliefs.size {
    if has_relief(role, reliefs) { can_step_in(role, reliefs, posts, qualified) }
  }
}

proof fn one_more_can_step_in(
  reliefs: [Person?],
  posts: [Role?],
  qualified: [List<Role>],
  person: Person,
  role: Role,
) {
  require can_all_step_in(reliefs, posts, qualified),
    posts.size == qualified.size,
    posts.size <= 1 << 48
  require person < posts.size, not is_tied(posts[person], reliefs), qualified[person].has(role)
  require role < reliefs.size, not has_relief(role, reliefs)
  claim can_all_step_in(reliefs.with_item_at(role, person), posts, qualified)

  grown = reliefs.with_item_at(role, person)
  if posts[person] is some(left) {
    prove can_step_in(left, reliefs, posts, qualified)
    prove every moved: List<Role?> {
      if adds_one(moved, left, reliefs, posts, qualified) {
        can_step_in(role, grown, posts, qualified)
      }
    } by {
      prove moved[person] == left
      prove adds_one(moved.with_item_at(person, role), role, grown, posts, qualified)
    }
  } else {
    prove adds_one(posts.with_item_at(person, role), role, grown, posts, qualified)
  }

  prove can_step_in(role, grown, posts, qualified)
  prove every each in 0..reliefs.size {
    if has_relief(each, reliefs) { can_step_in(each, grown, posts, qualified) }
  } by {
    prove can_step_in(each, reliefs, posts, qualified)
    prove every moved: List<Role?> {
      if adds_one(moved, each, reliefs, posts, qualified) {
        adds_one(moved, each, grown, posts, qualified)
      }
    }
  }
}

proof fn free_person_can_be_spared(
  person: Int,
  posts: [Role?],
  reliefs: [Person?],
  needs: [Size],
  qualified: [List<Role>],
) {
  require is_lawful(posts, needs, qualified), 0 <= person < posts.size <= 1 << 48
  require reliefs.size == needs.size, can_all_step_in(reliefs, posts, qualified)
  claim is_tied(posts[person], reliefs) or can_spare(person, places_filled(posts), needs, qualified)

  if posts[person] is some(role) and has_relief(role, reliefs) {
    prove every moved: List<Role?> {
      if adds_one(moved, role, reliefs, posts, qualified) {
        can_spare(person, places_filled(posts), needs, qualified)
      }
    } by {
      other = moved.with_item_at(person, none)

      no_fewer_in_all(other, posts, needs, qualified)
    }
  }
}
