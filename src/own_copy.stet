// Cuts an audit down to one seafarer, so that a report on it has nobody else to show.
import ./audit { Audit }
import ./contradictions { Contradiction }
import ./crew { Crew }
import ./gaps { Gap }
import ./roster { Person }

// The seafarer is the only member of their copy's crew.
const owner: Person = 0

spec fn lists(found: Contradiction, person: Person) -> Bool {
  any each in found.gap.named + found.gap.group { each == person }
}

// It says the same of the owner as `found` does of `person`, and has the same times and counts.
spec fn is_cut_from(shown: Contradiction, found: Contradiction, person: Person) -> Bool {
  shown.span == found.span
    and shown.operations == found.operations
    and Gap { ..shown.gap, named: found.gap.named, group: found.gap.group } == found.gap
    and shown.gap.named.has(owner) == found.gap.named.has(person)
    and shown.gap.group.has(owner) == found.gap.group.has(person)
    and shown.without_sheet.has(owner) == found.without_sheet.has(person)
    and shown.gap.group.size + shown.hidden_in_group == found.gap.group.size + found.hidden_in_group
}

pub fn of(take full: Audit, person: Person) -> Audit {
  require person < full.crew.members.size, person < full.reviews.size

  // It has my name, sheets, figures and shortfalls as the full audit does, and nobody else's.
  claim result.crew.members.size == 1 and result.reviews.size == 1
  claim identical(result.crew.members[owner], (old full).crew.members[person])
  claim identical(result.reviews[owner], (old full).reviews[person])
  claim result.crew.unused_roles.is_empty()
  claim every each in result.contradictions {
    every listed in each.gap.named + each.gap.group + each.without_sheet { listed == owner }
  }

  // The period and the timeline are the ship's.
  claim identical(result.log, (old full).log)
    and result.short_operations == (old full).short_operations
  claim result.period == (old full).period and result.limits == (old full).limits

  // It has just the contradictions that list me, in order.
  spec mine = (old full).contradictions.filter(each => lists(each, person))
  claim result.contradictions.size == mine.size
  claim every at, shown in result.contradictions { is_cut_from(shown, mine[at], person) }

  // What was found about others doesn't decide whether my copy is clear.
  claim result.is_clear()
    == ((every each in (old full).contradictions { not lists(each, person) })
      and (old full).reviews[person].missing.is_empty()
      and every limit in (old full).reviews[person].limits { limit.shortfalls.is_empty() })

  Audit {
    log: full.log,
    crew: Crew { members: [full.crew.members[person]], unused_roles: [] },
    limits: full.limits,
    period: full.period,
    contradictions: full.contradictions
      .filter(each => each.gap.named.has(person) or each.gap.group.has(person))
      .map(each => without_others(each, person)),
    short_operations: full.short_operations,
    reviews: [full.reviews[person]],
  }
}

fn without_others(found: Contradiction, person: Person) -> Contradiction {
  gap = found.gap
  group = only(person, gap.group)
  Contradiction {
    ..found,
    gap: Gap { ..gap, named: only(person, gap.named), group },
    without_sheet: only(person, found.without_sheet),
    hidden_in_group: found.hidden_in_group + gap.group.size - group.size,
  }
}

fn only(person: Person, people: [Person]) -> List<Person> {
  if people.has(person) { [owner] } else { [] }
}
