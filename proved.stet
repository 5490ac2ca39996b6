// Laws about several calls. This file is only here for its proofs.

import ./fix { Fix }
import ./ledger { Ledger }
import ./source { Source }

// A second import of the same data returns the same report, and leaves the fixes as they were.
pub fn import_twice(edit ledger: Ledger, source: Source) -> ProofOnly<Bool> {
  claim result

  first = ledger.reconcile(source)
  spec fixes = ledger.fixes
  second = ledger.reconcile(source)
  prove every at, fix in fixes { identical(ledger.fixes[at], fix) } by {
    settles((old ledger).fixes[at], source)
  }

  proof_only(identical(second, first) and identical(ledger.fixes, fixes))
}

// One import teaches a fix all that the data has to teach, and doesn't change its verdict on it.
pub proof fn settles(fix: Fix, source: Source) {
  spec imported = fix.after_import(source)

  claim imported.judge(source) == fix.judge(source)
  claim identical(imported.after_import(source), imported)
}
