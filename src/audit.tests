// Compares the audits of generated voyages with a slow model. The model works on the real minutes,
// so it only agrees if the clock changes made no difference.
import ./review { Shortfall }
import ./slow_audit { Finding, Record }
import ./voyages { Draw, Voyage }

// The voyage's minutes count from 2027-03-01 00:00, and the program's from 1970.
const origin = 20_878 * 24 * 60

fn Audit.findings(self, horizon: Int) -> List<Finding> {
  var all = List.filled(horizon, Finding {})
  for each in @contradictions {
    for edit finding in all[each.span.start - origin..each.span.end - origin] {
      finding.is_short = true
      finding.named = (finding.named + each.gap.named).sorted()
      finding.group = (finding.group + each.gap.group).sorted()
    }
  }

  all
}

fn on_voyage(shortfall: Shortfall) -> Shortfall {
  Shortfall {
    ..shortfall,
    first_start: shortfall.first_start - origin,
    last_start: shortfall.last_start - origin,
    worst_start: shortfall.worst_start - origin,
  }
}

// NOTES.md has a log refused if it repeats a row, and the sheets if they have none.
fn is_refused(files: Files) -> Bool {
  changes = files.log.lines().filter(line => line.ends_with("clock change"))
  files.sheets.lines().size == 1 or changes is [first, second] and first == second
}

fn expect_agreement(voyage: Voyage) {
  files = voyage.files()
  if is_refused(files) {
    expect Audit.of(files) fails rows.BadInput { .. }
    return
  }

  result = Audit.of(files)
  found = slow_audit.findings(voyage)
  for minute, finding in result.findings(voyage.horizon) { expect finding == found[minute] }

  period = slow_audit.period(voyage)
  expect result.reviews.size == voyage.sailors.size
  for person, review in result.reviews {
    sailor = voyage.sailors[person]
    var missing = List<Int>()
    for minute in period.0..period.1 {
      if sailor.is_aboard(minute) and sailor.sheet[minute] == :no_sheet { missing.push(minute) }
    }

    expect missing == review.missing.flat_map(span => {
      List.filled_by(span.length(), at => span.start - origin + at)
    })

    record = Record.of(person, sailor.sheet, found)
    expect review.limits.size == voyage.limits.size
    for at, limit in voyage.limits {
      (lowest, shortfalls) = record.review(limit, period)
      expect review.limits[at].lowest == lowest
      expect review.limits[at].shortfalls.map(on_voyage) == shortfalls

      // Whichever windows were looked at, a certain shortfall that touches the period isn't lost.
      for start in period.0 - limit.window + 1..period.1 {
        if record.totals(start, limit.window, voyage.horizon).most >= limit.rest { continue }
        expect shortfalls.any(each => {
          each.verdict == :falls_short
            and each.first_start - limit.window < start < each.last_start + limit.window
        })
      }
    }
  }
}

test "two crowded days agree with a slow model" (draw: Draw) {
  expect_agreement(Voyage.of(draw, 2))
}

test "ten days agree with a slow model" (draw: Draw) { expect_agreement(Voyage.of(draw, 10)) }
