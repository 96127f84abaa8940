// Reads the five files, and works out all that the report shows.
import ./contradictions { Contradiction }
import ./crew { Crew }
import ./limits { Limit }
import ./logbook { Logbook }
import ./review { Review }
import ./sheets
import ./spans { Span }

// The text of each CSV file.
pub data Files { crew: Text, sheets: Text, log: Text, needs: Text, limits: Text }

pub data Audit {
  log: Logbook,
  crew: Crew,
  limits: List<Limit>,
  period: Span,  // from the first sheet to the last
  contradictions: List<Contradiction>,
  // The positions in the log of the operations that had too few people. A seafarer's copy has the
  // whole ship's timeline but only some of its contradictions, so it couldn't tell from those.
  short_operations: Set<Size>,
  reviews: List<Review>,  // There's one for each member of the crew.
}

pub fn Audit.of(files: Files) -> Audit {
  rules = limits.read(files.limits)
  log = logbook.read(files.needs, files.log)
  var listed = crew.read(files.crew, log)
  period = sheets.read(files.sheets, edit listed.members, log.clock)
  found = contradictions.find(log, listed.members)
  reviews = review.review_all(listed.members, period, found, rules)
  short_operations = Set.of(found.flat_map(each => each.operations))
  Audit {
    log,
    crew: listed,
    limits: rules,
    period,
    contradictions: found,
    short_operations,
    reviews,
  }
}

// Whether the sheets are complete, agree with the log and meet every limit.
pub fn Audit.is_clear(self) -> Bool {
  @contradictions.is_empty() and @reviews.all(each => {
    each.missing.is_empty() and each.limits.all(limit => limit.shortfalls.is_empty())
  })
}
