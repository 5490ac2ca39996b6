# Reviews

## 2027-01-08, at e7fc38d
I called the package from a separate project. I tried renumbering, namesakes, swapped values, merges of three duplicates, retiring and returning, rows out of range, and counts up to the largest. I loaded ledgers that were edited, doubled, quoted in a note, or cut at every byte. I ran 30,000 random histories of odd text with a save, a repeat and reversed rows, and timed up to a million records with 20,000 fixes. Saving, loading and the counts showed no bug.

Records here are `id,email,name,phone`. The key is `id`, and the fallbacks are `email` and then `name`, unless a case says otherwise.

### Bugs
1. **When the source renumbers, a fix jumps to a namesake that it knew of, with no review.**
   - Input: on `1,a@x,Ann,` and `2,b@x,Ann,`, correct row 0's phone to 111. The first Ann leaves, so import only `1,b@x,Ann,`.
   - Right: the record is untouched, and the fix is held or missing. NOTES.md's rule 7 says that a fix doesn't jump to a namesake that was there. README.md says that a stranger with the key is taken when "no fallback says otherwise", and here the e-mail does. With `email` as the only fallback, the same import is held as a doubtful match, so adding `name` makes it less safe.
   - Got: `1,b@x,Ann,111`, with the fix applied and nothing to review. A suppression of row 0 that's based on `name` removes the other Ann.
   - A merge loses her too. On `1,a@x,Ann,`, `2,a2@x,Ann,` and `3,b@x,Ann,777`, merge row 1 into row 0, taking nothing. Import `1,a@x,Ann,` and `2,b@x,Ann,777`. The data is only `1,a@x,Ann,`, and `merged` says to repoint her references.
   - A correction retires on such a record. On `1,a@x,Jon,` and `2,b@x,John,`, correct row 0's name to John. Import only `1,b@x,John,`, and it's listed as retired.
   - These do follow the letter of the owner's two conditions for a doubtful match, and README.md leaves a namesake with the old key out of what's proved. Rule 7 makes no such exception, so the two disagree.
2. **One addition beside many namesakes without keys takes minutes, in every import.**
   - Input: 200,000 five-field records, with `name` as the only fallback. Every tenth has a blank id and the name Unknown, and each has its own phone. Add a record with the id `new0` and the name Unknown, and import the same source.
   - Right: about a second. When those records have ids, `add` takes 0.04 s and the import 0.2 s. For this many namesakes, README.md warns only of about 1 MB.
   - Got: in two runs, `add` took 79 and 101 s, and the import 149 and 120 s. The import took 16 s with 100,000 records, and 4 s with 50,000.
3. **A reason for several matches can leave out the fix's own record.**
   - Input: with `email` as the only fallback, correct the phone of `1,a@x,Ann,`. Import `1,y@x,Yan,`, `1,z@x,Zed,` and `2,a@x,Ann,`.
   - Right: `it matches rows 0, 1, 2`. README.md says that the reason "lists every row", and a reviewer picks from those. If Zed's id is 3, Ann's row is listed.
   - Got: `it matches rows 0, 1`, which are both strangers. The fix is held, so the data is right.

### For the owner to decide
I saw each of these. They follow the written rules, but could hurt. Only the first two use `name` as a fallback beside `email`.
- **A newcomer gets a fix by name alone.** Correct the phone of `1,a@x,Ann,`, who then leaves. A later `5,z@x,Ann,` gets her phone unreviewed, though both the key and the e-mail differ.
- **A fix whose record has gone can keep a count of 0.** If two of its known namesakes remain, it's held as several matches, and never listed as missing.
- **A count can grow while the record is there.** Correct `1,a@x,Ann,`, and let a duplicate `2,a@x,Ann,` appear for one night. When Ann is later `7,a@x,Ann,` and alone, the fix is missing, and its count invites you to remove it.
- **A source that doesn't change isn't counted,** which is NOTES.md's open question. Three such nights give a count of 1, where the ticket would give 3. The same rows in another order do add one.
- **A stranger with the key is merged away** if the duplicate had no fallback and the merge takes nothing. Merge `2,,Ann,` into `1,a@x,Ann,`, and a later `2,z@x,Zed,999` leaves the data unreviewed.
- **A correction doesn't retire if its wrong value goes to the rightful owner.** Correct the e-mail of `1,b@x,Ann,` to `a@x`, and import `1,a@x,Ann,` and `2,b@x,Bo,`. It's held as several matches, and can only be removed. README.md's table says so, but NOTES.md says that it retires.
- **A form that sends back a corrected record stores the earlier correction again.** Correct Jon to John, and then send that whole record with a new phone. Removing the first fix no longer undoes it. When the source mends the name, the phone's fix is held too.
- **README.md's first three warnings all happen, with nothing to review.** A correction gives two records one key. A fix for `1,a@x,Ann,` that's held between `5,a@x,Ann,` and `6,a@x,Bo,` goes to Bo when Ann leaves. A suppressed duplicate stays hidden once its original has gone.
- **A merge that takes the only fallback can't retire.** When the source makes that merge, it's held as doubtful.
- **Two named costs are large at a million records and 2,000 fixes.** After a fallback was changed, an import took 111 s, where one with 20,000 fixes otherwise takes 1 s. When the fixes' records had gone and 100,000 others shared their placeholder name, the run peaked at over 4 GB.

### What's called proved
I made each of these slips in a copy. All 174 claims were still proved, and the tests caught each one.
- An import never marks a fix as retired, so it applies again by itself when the mistake returns.
- A new correction, suppression or merge counts every fallback as shared, so it never follows its record to a new key.
- Each added record is in the data twice.
- All datasets have one fingerprint, so no count goes above 1.
