// What an import returns: the corrected data, and what became of each fix.

import ./fix { Fix, Reason, Verdict }
import ./record { Record, overwrite }
import ./source { Source }

pub data Review { fix: Fix, reason: Reason }

// Every fix is in just one of the lists after `records`, and each list has the oldest fix first.
pub data Report {
  records: List<Record>,
  applied: List<Fix> = [],
  review: List<Review> = [],
  retired: List<Fix> = [],
  missing: List<Fix> = [],
}

// `verdicts` has one for each fix.
pub fn report_on(source: Source, fixes: [Fix], verdicts: [Verdict]) -> Report {
  var report = Report { records: corrected(source, fixes, verdicts) }
  for at, fix in fixes {
    match verdicts[at] {
      :applies(_) => report.applied.push(fix)
      :held(reason) => report.review.push(Review { fix, reason })
      :retired => report.retired.push(fix)
      :missing => report.missing.push(fix)
    }
  }

  report
}

fn corrected(source: Source, fixes: [Fix], verdicts: [Verdict]) -> List<Record> {
  var records = copy source.records
  for at, fix in fixes {
    :applies(row) = verdicts[at] else continue
    match fix.action {
      :correct(changes) => overwrite(edit records[row], changes)
    }
  }

  records
}
