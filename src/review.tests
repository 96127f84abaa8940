import ./rows
import ./ships { Ship }

// The limit is 10 hours in any `window_hours`.
fn reviews_of(log: Str, sheets: Str, window_hours: Size = 24) -> List<Review> {
  reviews_against("{window_hours}h,10h,,", log, sheets)
}

// Ana is the only master, and Bo and Cy are deckhands.
fn reviews_against(limit: Str, log: Str, sheets: Str) -> List<Review> {
  ship = Ship {
    crew: "Ana,master,,\nBo,deckhand,,\nCy,deckhand,,",
    sheets,
    log,
    needs: "pilotage,master,1\nmooring,deckhand,1",
    limits_header: "window,min_rest,max_periods,shortest",
    limits: limit,
  }

  ship.audit().reviews
}

fn Review.verdicts(self) -> List<Verdict> { @limits[0].shortfalls.map(each => each.verdict) }

const ten_hours_each = ["Ana", "Bo", "Cy"].map(name => "{name},1970-01-01,00:00-10:00\n").join("")

test "a named person loses the rest, and a group gets a range" {
  log = "1970-01-01 02:00,1970-01-01 03:00,pilotage\n1970-01-01 02:00,1970-01-01 04:00,mooring"
  [ana, bo, cy] = reviews_of(log, ten_hours_each) else panic("there are three")
  expect ana.limits[0].lowest == Lowest { declared: 600, least: 540, most: 540 }
  expect ana.verdicts() == [:falls_short]
  expect bo.limits[0].lowest == Lowest { declared: 600, least: 480, most: 600 }
  expect bo.verdicts() == [:may_fall_short]
  expect cy == bo
}

test "an hour that the clock skips isn't rest" {
  ana = reviews_of("1970-01-01 02:00,1970-01-01 03:00,clock change", ten_hours_each)[0]
  expect ana.limits[0].lowest == Lowest { declared: 540, least: 540, most: 600 }
}

test "a shortfall is found across midnight, though each day has enough" {
  ana = reviews_of("", "Ana,1970-01-01,00:00-10:00\nAna,1970-01-02,14:00-24:00")[0]
  expect ana.limits[0].shortfalls == [
    Shortfall {
      verdict: :falls_short,
      first_start: 1,
      last_start: 24 * 60 - 1,
      worst_start: 600,
      worst: Totals { declared: 0, least: 0, most: 0, without_sheet: 0 },
    },
  ]
}

test "a missing day is listed, and is unknown in a window that spans it" {
  [ana, bo, _] = reviews_of("", "Ana,1970-01-01,00:00-04:00\nAna,1970-01-03,00:00-04:00", 72)
    else panic("there are three")
  expect ana.missing == [Span { start: 24 * 60, end: 48 * 60 }]
  expect ana.limits[0].lowest == Lowest { declared: 480, least: 480, most: 480 + 24 * 60 }
  expect bo.missing == [Span { start: 0, end: 72 * 60 }]
  expect bo.limits[0].lowest == Lowest { declared: 0, least: 0, most: 72 * 60 }
}

test "work that's known only from the log can make a shortfall certain" {
  ana = reviews_of("1970-01-02 00:00,1970-01-02 01:00,pilotage", ten_hours_each)[0]
  expect ana.limits[0].lowest == Lowest { declared: 540, least: 540, most: 540 }
}

test "a date that's thousands of years out costs no more than another" {
  log = "1970-01-01 23:00,9970-01-01 00:00,pilotage"
  ana = reviews_of(log, ten_hours_each)[0]
  expect ana.limits[0].lowest == Lowest { declared: 0, least: 0, most: 0 }
  expect reviews_of("", ten_hours_each + "Bo,9970-01-01,00:00-10:00") fails rows.BadInput { .. }
}

test "a short stretch keeps its window when work outside the period joins on to it" {
  log = "1969-12-31 10:00,1969-12-31 11:00,pilotage\n1970-01-02 10:00,1970-01-02 12:00,pilotage"
  ana = reviews_of(log, "Ana,1970-01-01,00:00-04:00", 72)[0]
  totals = Totals { declared: 240, least: 240, most: 50 * 60, without_sheet: 48 * 60 }
  expect ana.limits[0].shortfalls == [
    Shortfall {
      verdict: :may_fall_short,
      first_start: 0,
      last_start: 0,
      worst_start: 0,
      worst: totals,
    },
  ]
}

const one_period = "24h,6h,1,"

test "one minute of work breaks a rest period, and one of doubt may have" {
  log = "1970-01-01 05:00,1970-01-01 05:01,pilotage\n1970-01-01 05:00,1970-01-01 05:01,mooring"
  [ana, bo, _] = reviews_against(one_period, log, ten_hours_each) else panic("there are three")
  expect ana.limits[0].lowest == Lowest { declared: 600, least: 300, most: 300 }
  expect ana.verdicts() == [:falls_short]
  expect bo.limits[0].lowest == Lowest { declared: 600, least: 300, most: 600 }
  expect bo.verdicts() == [:may_fall_short]
}

test "a rest period goes on through midnight, a clock change and entries that touch" {
  sheets = "Ana,1970-01-01,00:00-04:00;22:00-23:00;23:00-24:00\nAna,1970-01-02,00:00-03:00"
  ana = reviews_against(one_period, "1970-01-02 02:00,1970-01-02 01:00,clock change", sheets)[0]

  // It lasts just six real hours, so it's only too short in the windows that start inside it.
  expect ana.limits[0].shortfalls.map(each => (each.first_start, each.last_start))
    == [(22 * 60 + 1, 25 * 60)]
}

const whole_hours = "24h,10h,,1h"

test "a rest of exactly the shortest length counts, and one that's a minute less doesn't" {
  ana = reviews_against(whole_hours, "", "Ana,1970-01-01,01:00-02:00;03:00-03:59")[0]
  expect ana.limits[0].lowest == Lowest { declared: 60, least: 60, most: 60 }
}

test "a short rest at either end of the sheets may have been longer" {
  sheets = "Ana,1970-01-01,00:00-00:20;23:30-24:00"
  expect reviews_against(whole_hours, "", sheets)[0].limits[0].lowest
    == Lowest { declared: 0, least: 0, most: 50 }

  // The log can show that it wasn't.
  ana = reviews_against(whole_hours, "1969-12-31 23:00,1969-12-31 23:21,pilotage", sheets)[0]
  expect ana.limits[0].shortfalls.map(each => each.worst.most) == [0]
}

test "work that's more than a window from the period doesn't end a rest" {
  limit = "2h,2h,,1h"
  log = "1970-01-02 00:00,1970-01-02 01:30,pilotage\n1970-01-02 02:00,1970-01-02 03:00,pilotage"
  sheets = "Ana,1970-01-01,00:00-24:00"
  expect reviews_against(limit, log, sheets)[0].limits[0].lowest?.most == 30
  expect reviews_against(limit, log.replace("02:00", "01:59"), sheets)[0].limits[0].lowest?.most
    == 0
}
