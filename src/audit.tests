// Compares the audits of generated voyages with a slow model. The model works on the real minutes,
// so it only agrees if the clock changes made no difference.
import ./review { LimitReview, Shortfall }
import ./rows
import ./ships { Ship }
import ./slow_audit { Finding, Record }
import ./spellings { respelled }
import ./voyages { Draw, Operation, Sailor, Voyage, origin }

fn Audit.findings(self, horizon: Int) -> List<Finding> {
  var all = List.filled(horizon, Finding {})
  for each in @contradictions {
    for edit finding in all[each.span.start - origin..each.span.end - origin] {
      for at in each.operations {
        finding.short_operations.push_unique(@log.operations[at].name)
      }

      finding.short_operations.sort()
      finding.named = (finding.named + each.gap.named).sorted()
      finding.group = (finding.group + each.gap.group).sorted()
      finding.without_sheet = (finding.without_sheet + each.without_sheet).sorted()
      finding.from_groups += each.gap.from_group
      finding.unfilled += each.gap.unfilled
    }
  }

  all
}

fn on_voyage(shortfall: Shortfall) -> Shortfall {
  Shortfall {
    ..shortfall,
    first_start: shortfall.first_start - origin,
    last_start: shortfall.last_start - origin,
    worst_start: shortfall.worst_start - origin,
  }
}

// Whichever sheets were lost, no window of the time aboard in the period hides a doubt.
fn expect_answers(review: LimitReview, sailor: Sailor, record: Record, voyage: Voyage) {
  (period, window) = (slow_audit.period(voyage), review.limit.window)
  var joined = period.0
  for last in period.0..period.1 {
    if not sailor.is_aboard(last) { joined = last + 1 }
    start = last + 1 - window
    if start < joined { continue }

    totals = record.totals(start)
    expect review.lowest is some(low) and low.least <= totals.least and low.most <= totals.most
    expect (totals.least < review.limit.rest)
      == review.shortfalls.any(each => each.first_start <= start + origin <= each.last_start)
  }
}

fn expect_agreement(voyage: Voyage) {
  files = voyage.files()
  if voyage.is_refused() {
    expect Audit.of(files) fails rows.BadInput { .. }
    return
  }

  result = Audit.of(files)
  found = slow_audit.findings(voyage)
  for minute, finding in result.findings(voyage.horizon) { expect finding == found[minute] }

  var is_clear = found.all(finding => finding.short_operations.is_empty())
  period = slow_audit.period(voyage)
  expect (result.period.start - origin, result.period.end - origin) == period
  expect result.reviews.size == voyage.sailors.size
  for person, review in result.reviews {
    sailor = voyage.sailors[person]
    var missing = List<Int>()
    for minute in period.0..period.1 {
      if sailor.is_aboard(minute) and sailor.sheet[minute] == :no_sheet { missing.push(minute) }
    }

    expect missing == review.missing.flat_map(span => {
      List.filled_by(span.length(), at => span.start - origin + at)
    })

    expect review.limits.size == voyage.limits.size
    for at, limit in voyage.limits {
      record = Record.of(person, sailor, found, limit, period)
      expect_answers(review.limits[at], sailor, record, voyage)
      (lowest, shortfalls) = record.review()
      expect review.limits[at].lowest == lowest
      expect review.limits[at].shortfalls.map(on_voyage) == shortfalls
      is_clear = is_clear and missing.is_empty() and shortfalls.is_empty()

      // Whichever windows were looked at, a certain shortfall that touches the period isn't lost.
      for start in period.0 - limit.window + 1..period.1 {
        if record.totals(start).most >= limit.rest { continue }
        expect shortfalls.any(each => {
          each.verdict == :falls_short
            and each.first_start - limit.window < start < each.last_start + limit.window
        })
      }
    }
  }

  expect result.is_clear() == is_clear
}

test "two crowded days agree with a slow model" (draw: Draw) {
  expect_agreement(Voyage.of(draw, 2))
}

test "ten days agree with a slow model" (draw: Draw) { expect_agreement(Voyage.of(draw, 10)) }

test "how roles and events are typed changes nobody's findings or figures" (draw: Draw, seed: u32) {
  voyage = Voyage.of(draw, 2)
  if voyage.is_refused() { return }

  files = voyage.files()
  (plain, typed) = (Audit.of(files), Audit.of(respelled(files, seed)))
  expect typed.contradictions == plain.contradictions
  expect typed.reviews == plain.reviews
  expect typed.crew.unused_roles.size == plain.crew.unused_roles.size
}

fn is_within(part: Shortfall, review: LimitReview) -> Bool {
  review.shortfalls.any(whole => {
    whole.verdict == part.verdict
      and whole.first_start <= part.first_start
      and part.last_start <= whole.last_start
  })
}

test "work outside the period adds no doubt, and takes no certainty away" (draw: Draw) {
  voyage = Voyage.of(draw, 2)
  if voyage.is_refused() { return }

  (start, end) = slow_audit.period(voyage)
  operations = voyage.operations
    .map(each => Operation { ..each, start: max(each.start, start), end: min(each.end, end) })
    .filter(each => each.start < each.end)
  without = Audit.of(Voyage { ..voyage, operations }.files())
  for person, review in Audit.of(voyage.files()).reviews {
    for at, after in review.limits {
      before = without.reviews[person].limits[at]
      expect after.shortfalls.all(each => each.verdict == :falls_short or is_within(each, before))
      expect before.shortfalls.all(each => each.verdict != :falls_short or is_within(each, after))
      if after.shortfalls.any(each => each.verdict == :falls_short) { continue }

      expect before.shortfalls.all(each => is_within(each, after))
      expect after.lowest?.declared == before.lowest?.declared
      expect after.lowest?.least == before.lowest?.least
    }
  }
}

// This runs out of memory if the work goes by the distance between the dates, and not by the rows.
test "mistyped years get a report or a refusal, however they're combined" {
  (sheet_year, window) = (each(1027, 2027, 2927), each("24h", "30d", "9000y"))
  (start_year, end_year) = (each(1027, 2027), each(2027, 9999))
  ship = Ship {
    sheets: "Ana,2027-03-01,none\nAna,{sheet_year}-03-02,none",
    log: "{start_year}-03-01 10:00,{end_year}-03-01 11:00,watch",
    needs: "watch,master,1",
    limits: "{window},10h",
  }

  if sheet_year != 2027 or window == "9000y" {
    expect ship.audit() fails rows.BadInput { .. }
  } else {
    expect not ship.audit().is_clear()
  }
}
