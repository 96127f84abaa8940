// Cuts an audit down to one seafarer, so that a report on it has nobody else to show.
import ./audit { Audit }
import ./contradictions { Contradiction }
import ./crew { Crew }
import ./gaps { Gap }
import ./roster { Person }

// The seafarer is the only member of their copy's crew.
const owner: Person = 0

pub fn of(take full: Audit, person: Person) -> Audit {
  require person < full.crew.members.size, person < full.reviews.size

  Audit {
    log: full.log,
    crew: Crew { members: [full.crew.members[person]], unused_roles: [] },
    limits: full.limits,
    period: full.period,
    contradictions: full.contradictions
      .filter(each => each.gap.named.has(person) or each.gap.group.has(person))
      .map(each => without_others(each, person)),
    short_operations: full.short_operations,
    reviews: [full.reviews[person]],
  }
}

fn without_others(found: Contradiction, person: Person) -> Contradiction {
  gap = found.gap
  group = only(person, gap.group)
  Contradiction {
    ..found,
    gap: Gap { ..gap, named: only(person, gap.named), group },
    without_sheet: only(person, found.without_sheet),
    hidden_in_group: found.hidden_in_group + gap.group.size - group.size,
  }
}

fn only(person: Person, people: [Person]) -> List<Person> {
  if people.has(person) { [owner] } else { [] }
}
