// Picks out what the contradictions say of one person, and so which of their minutes are sure.
import ./contradictions { Contradiction }
import ./crew { Seafarer }
import ./roster { Person }
import ./spans { Span, Spans, covers }

// What the log says of a person who wasn't recorded as working.
pub data Evidence { must_have_worked: Spans, may_have_worked: Spans }

pub fn Evidence.on(person: Person, found: [Contradiction]) -> Evidence {
  claim every minute: Int {
    covers(result.must_have_worked.list, minute)
      == any each in found { each.span.has(minute) and each.gap.named.has(person) }
  }

  claim every minute: Int {
    covers(result.may_have_worked.list, minute)
      == any each in found { each.span.has(minute) and each.gap.group.has(person) }
  }

  var must = List<Span>(), may = List<Span>()
  for at, contradiction in found {
    invariant every minute: Int {
      covers(must, minute)
        == any each in found[..at] { each.span.has(minute) and each.gap.named.has(person) }
    }

    invariant every minute: Int {
      covers(may, minute)
        == any each in found[..at] { each.span.has(minute) and each.gap.group.has(person) }
    }

    if contradiction.gap.named.has(person) { must.push(contradiction.span) }
    if contradiction.gap.group.has(person) { may.push(contradiction.span) }
  }

  Evidence { must_have_worked: Spans.of(must), may_have_worked: Spans.of(may) }
}

// Declared rest stands unless a gap names the person, or has them in its group.
pub spec fn surely_rested(seafarer: Seafarer, evidence: Evidence, at: Int) -> Bool {
  covers(seafarer.rest.list, at)
    and not covers(evidence.must_have_worked.list, at)
    and not covers(evidence.may_have_worked.list, at)
}

// Being in a group is never taken as proof of work, and nor is having no sheet.
pub spec fn surely_worked(seafarer: Seafarer, evidence: Evidence, at: Int) -> Bool {
  (covers(seafarer.recorded.list, at) and not covers(seafarer.rest.list, at))
    or covers(evidence.must_have_worked.list, at)
}
