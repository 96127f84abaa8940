// A slow and obvious way to staff operations, for tests to compare with. It calls none of the
// program's code.

// Tries every role, and none, for each person in turn.
pub fn most_places(needs: [Size], qualified: [List<Size>]) -> Int {
  roles = qualified.first() else return 0
  var most = most_places(needs, qualified[1..])
  for role in roles {
    if needs[role] == 0 { continue }
    var left = copy needs
    left[role] -= 1
    most = max(most, 1 + most_places(left, qualified[1..]))
  }

  most
}

// Returns the qualifications with those of everyone who isn't present taken away.
pub fn only(qualified: [List<Size>], is_present: fn(Int) -> Bool) -> List<List<Size>> {
  List.filled_by(qualified.size, person => if is_present(person) { qualified[person] } else { [] })
}

pub type Need = Size where it <= 2

// Which of three roles a person is qualified for.
pub data Qualifications { roles: [Bool; 3] }

pub fn Qualifications.list(self) -> List<Size> {
  var roles = List<Size>()
  for role, is_held in @roles {
    if is_held { roles.push(role) }
  }

  roles
}
