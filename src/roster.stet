// Gives people roles so that as many places as possible are filled, and finds who can't be spared.
// Throughout, `needs[role]` is how many people a role needs, and `qualified[person]` lists the
// roles that a person may take.

// A position in the list of roles.
pub type Role = Size

// A position in the list of people.
pub type Person = Size

// A person has one post or none, so nobody can be in two roles at once.
pub data Roster {
  posts: List<Role?>,
  is_essential: List<Bool>,  // Without this person, fewer places could be filled.
}

pub fn holders(posts: [Role?], role: Int) -> Int { posts.count(post => post == role) }

// Whether a person with this post could take another role without leaving a place empty.
fn is_free(post: Role?, reliefs: [Person?]) -> Bool {
  if post is some(role) { reliefs[role] is not none } else { true }
}

// For each role, finds someone who could step into it. That person has no post, or has one whose
// relief was found earlier, so following the reliefs always ends with a person who has no post.
fn find_reliefs(posts: [Role?], qualified: [List<Role>], role_count: Size) -> List<Person?> {
  var reliefs = List<Person?>.filled(role_count, none)
  loop {
    var has_grown = false
    for person, roles in qualified {
      if not is_free(posts[person], reliefs) { continue }
      for role in roles {
        if reliefs[role] is none {
          reliefs[role] = person
          has_grown = true
        }
      }
    }

    if not has_grown { return reliefs }
  }
}

// Moves the vacancy's relief into it, and then theirs into the place that they left, and so on.
fn fill(edit posts: List<Role?>, vacancy: Role, reliefs: [Person?]) {
  var role = vacancy
  loop {
    person = reliefs[role] else panic("a relief only leaves a role that has a relief")
    role = replace(edit posts[person], role) else return
  }
}

pub fn fullest(needs: [Size], qualified: [List<Role>]) -> Roster {
  var posts = List<Role?>.filled(qualified.size, none)
  loop {
    reliefs = find_reliefs(posts, qualified, needs.size)
    vacancy = find_vacancy(posts, needs, reliefs)
      else return Roster { is_essential: posts.map(post => not is_free(post, reliefs)), posts }

    fill(edit posts, vacancy, reliefs)
  }
}

// Returns a role that has an empty place and someone to fill it.
fn find_vacancy(posts: [Role?], needs: [Size], reliefs: [Person?]) -> Role? {
  for role, need in needs {
    if reliefs[role] is not none and holders(posts, role) < need { return role }
  }

  none
}
