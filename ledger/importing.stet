// Runs an import.

part of ledger

// Lays the fixes over a fresh dataset. A fix that the source has made unnecessary is marked as
// retired, but stays in the ledger, so a report that's lost can be had again.
pub fn Ledger.reconcile(edit self, source: Source) -> Report {
  // No fix is lost or reworded, and each is still based on the values that a person saw.
  claim @fixes.size == (old @fixes).size
  claim every at, fix in @fixes { fix.says_the_same_as((old @fixes)[at]) }

  claim every at, fix in @fixes { identical(fix, (old @fixes)[at].after_import(source)) }
  claim identical(result, report_on(source, @fixes, judge_together(@fixes, source)))

  // The report does as each fix's verdict says, unless it's held for a conflict with another.
  claim every at, fix in @fixes {
    if fix.action is not :suppress and any other_at, other in @fixes {
      other_at != at and in_conflict(fix, fix.judge(source), other, other.judge(source))
    } {
      any item in result.review { identical(item.fix, fix) and item.reason is :conflict(_, _) }
    } else {
      result.bears_out(fix, fix.judge(source))
    }
  }

  // Nobody vanishes. A row is in the data, is suppressed, or went into a row that's in the data.
  claim every row in 0..source.records.size {
    result.origins.has(:source(row))
      or (any fix in @fixes { fix.action is :suppress and fix.judge(source) == :due(row) })
      or any item in result.merged { item.duplicate_row == row }
  }

  claim every item in result.merged { result.origins.has(:source(item.kept_row)) }

  // Both records of an applied merge have the values that a person saw.
  claim every item in result.merged {
    any fix in @fixes {
      fix.id == item.id
        and fix.action is :merge(duplicate)
        and holds(source.records[item.kept_row], fix.basis)
        and holds(source.records[item.duplicate_row], duplicate.basis)
    }
  }

  @fixes = @fixes.map(fix => fix.after_import(source))
  report_on(source, @fixes, judge_together(@fixes, source))
}
