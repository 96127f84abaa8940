// Gives people roles so that as many places as possible are filled, and finds who can't be spared.
// Throughout, `needs[role]` is how many people a role needs, and `qualified[person]` lists the
// roles that a person may take.
part proofs/roster

// A position in the list of roles.
pub type Role = Size

// A position in the list of people.
pub type Person = Size

// A person has one post or none, so nobody can be in two roles at once.
pub data Roster {
  posts: List<Role?>,
  is_essential: List<Bool>,  // Without this person, fewer places could be filled.
}

// Everyone's qualified for their post, and no role has more people than it needs.
pub spec fn is_lawful(posts: [Role?], needs: [Size], qualified: [List<Role>]) -> Bool {
  posts.size == qualified.size
    and (every person, post in posts {
      if post is some(role) { role < needs.size and qualified[person].has(role) }
    })
    and every role, need in needs { posts.count(post => post == role) <= need }
}

pub spec fn is_complete(posts: [Role?], needs: [Size]) -> Bool {
  every role, need in needs { posts.count(post => post == role) >= need }
}

pub spec fn places_filled(posts: [Role?]) -> Int { posts.count(post => post is not none) }

// Returns how many people hold each role.
pub fn holders(posts: [Role?], role_count: Size) -> List<Int> {
  claim result.size == role_count
  claim every role, held in result { held == posts.count(post => post == role) }

  var counts = List.filled(role_count, 0)
  for post in posts {
    if post is some(role) { counts[role] += 1 }
  }

  counts
}

// Fills the places that need nobody to be moved, since each of the others takes a search of the
// whole crew. People with the fewest roles choose first, which leaves less moving to do.
fn first_draft(needs: [Size], qualified: [List<Role>]) -> List<Role?> {
  claim is_lawful(result, needs, qualified)

  var order = List.filled_by(qualified.size, person => person)
  order.sort_by_int(person => qualified[person].size)

  var posts = List<Role?>.filled(qualified.size, none), vacant = copy needs
  for person in order {
    invariant every role, need in needs { posts.count(post => post == role) + vacant[role] <= need }

    role = qualified[person].first_where(each => vacant[each] > 0) else continue
    vacant[role] -= 1
    posts[person] = role
  }

  posts
}

// Whether a person with this post could take another role without leaving a place empty.
fn is_free(post: Role?, reliefs: [Person?]) -> Bool {
  if post is some(role) { reliefs[role] is not none } else { true }
}

// For each role, finds someone who could step into it. That person has no post, or has one whose
// relief was found earlier, so following the reliefs always ends with a person who has no post.
fn find_reliefs(posts: [Role?], qualified: [List<Role>], role_count: Size) -> List<Person?> {
  proved require posts.size == qualified.size
  claim result.size == role_count and are_qualified(result, qualified)
  claim every person, roles in qualified { has_offered(posts, person, roles, result) }
  claim can_all_step_in(result, posts, qualified)

  var reliefs = List<Person?>.filled(role_count, none)
  loop {
    // Each relief so far can really be followed.
    invariant can_all_step_in(reliefs, posts, qualified)

    var has_grown = false
    for person, roles in qualified {
      if not is_free(posts[person], reliefs) { continue }
      for role in roles {
        invariant has_grown
          or every done in 0..person { has_offered(posts, done, qualified[done], reliefs) }

        if reliefs[role] is none {
          proof one_more_can_step_in(reliefs, posts, qualified, person, role)
          reliefs[role] = person
          has_grown = true
        }
      }
    }

    if not has_grown { return reliefs }
  }
}

// Moves the vacancy's relief into it, and then theirs into the place that they left, and so on.
fn fill(
  edit posts: List<Role?>,
  vacancy: Role,
  reliefs: [Person?],
  needs: [Size],
  qualified: [List<Role>],
) {
  proved require is_lawful(posts, needs, qualified), are_qualified(reliefs, qualified)
  proved require vacancy < needs.size, posts.count(post => post == vacancy) < needs[vacancy]
  claim is_lawful(posts, needs, qualified)

  var role = vacancy
  loop {
    invariant is_lawful(posts, needs, qualified)
    invariant role < needs.size and posts.count(post => post == role) < needs[role]

    person = reliefs[role] else panic("a relief only leaves a role that has a relief")
    role = replace(edit posts[person], role) else return
  }
}

// `other` fills no more places than `posts`, and fewer if it leaves out anyone who's essential.
pub spec fn is_no_better(other: [Role?], posts: [Role?], is_essential: [Bool]) -> Bool {
  places_filled(other) <= places_filled(posts) and every person, post in other {
    if post is none and is_essential.get(person) == true {
      places_filled(other) < places_filled(posts)
    }
  }
}

// Some roster that leaves this person out fills this many places.
pub spec fn can_spare(person: Int, places: Int, needs: [Size], qualified: [List<Role>]) -> Bool {
  any other: List<Role?> {
    is_lawful(other, needs, qualified)
      and 0 <= person < other.size
      and other[person] is none
      and places_filled(other) >= places
  }
}

pub fn fullest(needs: [Size], qualified: [List<Role>]) -> Roster {
  claim is_lawful(result.posts, needs, qualified) and result.is_essential.size == qualified.size
  claim every other: List<Role?> {
    if is_lawful(other, needs, qualified) { is_no_better(other, result.posts, result.is_essential) }
  }

  claim every person, is_essential in result.is_essential {
    is_essential or can_spare(person, places_filled(result.posts), needs, qualified)
  }

  var posts = first_draft(needs, qualified)
  loop {
    reliefs = find_reliefs(posts, qualified, needs.size)
    vacancy = find_vacancy(posts, needs, reliefs) else {
      is_essential = posts.map(post => not is_free(post, reliefs))
      prove every other: List<Role?> {
        if is_lawful(other, needs, qualified) { is_no_better(other, posts, is_essential) }
      } by {
        nothing_is_better(other, posts, is_essential, reliefs, needs, qualified)
      }

      prove every person in 0..posts.size {
        is_essential[person] or can_spare(person, places_filled(posts), needs, qualified)
      } by {
        free_person_can_be_spared(person, posts, reliefs, needs, qualified)
      }

      return Roster { posts, is_essential }
    }

    fill(edit posts, vacancy, reliefs, needs, qualified)
  }
}

// Returns a role that has an empty place and someone to fill it.
fn find_vacancy(posts: [Role?], needs: [Size], reliefs: [Person?]) -> Role? {
  claim if result is some(role) {
    role < needs.size and posts.count(post => post == role) < needs[role]
  }

  claim if result is none { are_full(posts, needs, reliefs) }

  held = holders(posts, needs.size)
  for role, need in needs {
    if reliefs[role] is not none and held[role] < need { return role }
  }

  none
}
