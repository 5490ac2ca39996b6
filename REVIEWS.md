# Reviews

## 2027-01-08, at e7fc38d
I called the package from a separate project. I tried renumbering, namesakes, swapped values, merges of three duplicates, retiring and returning, rows out of range, and counts up to the largest. I loaded ledgers that were edited, doubled, quoted in a note, or cut at every byte. I ran 30,000 random histories of odd text with a save, a repeat and reversed rows, and timed up to a million records with 20,000 fixes. Saving, loading and the counts showed no bug.

Records here are `id,email,name,phone`. The key is `id`, and the fallbacks are `email` and then `name`, unless a case says otherwise.

### Bugs
1. **When the source renumbers, a fix jumps to a namesake that it knew of, with no review.**
   - Input: on `1,a@x,Ann,` and `2,b@x,Ann,`, correct row 0's phone to 111. The first Ann leaves, so import only `1,b@x,Ann,`.
   - Right: the record is untouched, and the fix is held or missing. NOTES.md's rule 7 says that a fix doesn't jump to a namesake that was there. README.md says that a stranger with the key is taken when "no fallback says otherwise", and here the e-mail does. With `email` as the only fallback, the same import is held as a doubtful match, so adding `name` makes it less safe.
   - Got: `1,b@x,Ann,111`, with the fix applied and nothing to review. A suppression of row 0 that's based on `name` removes the other Ann.
   - A merge loses her too. On `1,a@x,Ann,`, `2,a2@x,Ann,` and `3,b@x,Ann,777`, merge row 1 into row 0, taking nothing. Import `1,a@x,Ann,` and `2,b@x,Ann,777`. The data is only `1,a@x,Ann,`, and `merged` says to repoint her references.
   - A correction retires on such a record. On `1,a@x,Jon,` and `2,b@x,John,`, correct row 0's name to John. Import only `1,b@x,John,`, and it's listed as retired.
   - These do follow the letter of the owner's two conditions for a doubtful match, and README.md leaves a namesake with the old key out of what's proved. Rule 7 makes no such exception, so the two disagree.
2. **One addition beside many namesakes without keys takes minutes, in every import.**
   - Input: 200,000 five-field records, with `name` as the only fallback. Every tenth has a blank id and the name Unknown, and each has its own phone. Add a record with the id `new0` and the name Unknown, and import the same source.
   - Right: about a second. When those records have ids, `add` takes 0.04 s and the import 0.2 s. For this many namesakes, README.md warns only of about 1 MB.
   - Got: in two runs, `add` took 79 and 101 s, and the import 149 and 120 s. The import took 16 s with 100,000 records, and 4 s with 50,000.
3. **A reason for several matches can leave out the fix's own record.**
   - Input: with `email` as the only fallback, correct the phone of `1,a@x,Ann,`. Import `1,y@x,Yan,`, `1,z@x,Zed,` and `2,a@x,Ann,`.
   - Right: `it matches rows 0, 1, 2`. README.md says that the reason "lists every row", and a reviewer picks from those. If Zed's id is 3, Ann's row is listed.
   - Got: `it matches rows 0, 1`, which are both strangers. The fix is held, so the data is right.

### For the owner to decide
I saw each of these. They follow the written rules, but could hurt. Only the first two use `name` as a fallback beside `email`.
- **A newcomer gets a fix by name alone.** Correct the phone of `1,a@x,Ann,`, who then leaves. A later `5,z@x,Ann,` gets her phone unreviewed, though both the key and the e-mail differ.
- **A fix whose record has gone can keep a count of 0.** If two of its known namesakes remain, it's held as several matches, and never listed as missing.
- **A count can grow while the record is there.** Correct `1,a@x,Ann,`, and let a duplicate `2,a@x,Ann,` appear for one night. When Ann is later `7,a@x,Ann,` and alone, the fix is missing, and its count invites you to remove it.
- **A source that doesn't change isn't counted,** which is NOTES.md's open question. Three such nights give a count of 1, where the ticket would give 3. The same rows in another order do add one.
- **A stranger with the key is merged away** if the duplicate had no fallback and the merge takes nothing. Merge `2,,Ann,` into `1,a@x,Ann,`, and a later `2,z@x,Zed,999` leaves the data unreviewed.
- **A correction doesn't retire if its wrong value goes to the rightful owner.** Correct the e-mail of `1,b@x,Ann,` to `a@x`, and import `1,a@x,Ann,` and `2,b@x,Bo,`. It's held as several matches, and can only be removed. README.md's table says so, but NOTES.md says that it retires.
- **A form that sends back a corrected record stores the earlier correction again.** Correct Jon to John, and then send that whole record with a new phone. Removing the first fix no longer undoes it. When the source mends the name, the phone's fix is held too.
- **README.md's first three warnings all happen, with nothing to review.** A correction gives two records one key. A fix for `1,a@x,Ann,` that's held between `5,a@x,Ann,` and `6,a@x,Bo,` goes to Bo when Ann leaves. A suppressed duplicate stays hidden once its original has gone.
- **A merge that takes the only fallback can't retire.** When the source makes that merge, it's held as doubtful.
- **Two named costs are large at a million records and 2,000 fixes.** After a fallback was changed, an import took 111 s, where one with 20,000 fixes otherwise takes 1 s. When the fixes' records had gone and 100,000 others shared their placeholder name, the run peaked at over 4 GB.

### What's called proved
I made each of these slips in a copy. All 174 claims were still proved, and the tests caught each one.
- An import never marks a fix as retired, so it applies again by itself when the mistake returns.
- A new correction, suppression or merge counts every fallback as shared, so it never follows its record to a new key.
- Each added record is in the data twice.
- All datasets have one fingerprint, so no count goes above 1.

## 2027-01-08, at 6b8a422
I looked where the review above didn't, and don't repeat what it found. From a separate project, I tried additions under renumbering, what follows a retirement, confirming on a reason's word, changing the key, dropped and misspelled fields, repeated calls, and importing the corrected data. I timed wide and sparse records, a two-field key and 100,000 fixes.

These showed no bug:
- 1,235 ledgers, each with one member removed, added or replaced.
- 3,000 random ledgers from each of 7a3d1f3, c9700ea, 622446b and a656fb0. All load and save as the same text, and those of the last two give the same reports as they did. The last three also load today's ledgers that have no merge or count.
- 20,000 random histories whose key and fallbacks keep changing, each ending in a repeated import, a save and a load.

Records are `id,email,name,phone`, and the key is `id`. The fallbacks are `email` and then `name` in the bugs, and just `email` after them.

### Bugs
1. **When the source renumbers, an added record is in the data twice, with no review.**
   - Input: on `1,a@x,Ann,` and `2,b@x,Ann,`, add a third Ann as `new,,Ann,555`. The first leaves, and the source gains the third, so import `1,b@x,Ann,` and `2,n@x,Ann,555`.
   - Right: the data is those two records, and the addition is held. README.md holds it for a record that "isn't a namesake that a person saw". Nobody saw row 1, and the data shows that: its e-mail is new, and the Ann who had its id is in row 0. With the id 3 on row 1, it's held as `:now_in_source`.
   - Got: both `2,n@x,Ann,555` and `new,,Ann,555`, with the fix applied and nothing to review.
   - This follows the letter of NOTES.md's "knows each of its namesakes again by any identity", but breaks its "is held for any other". It's like bug 1 above, but additions are never doubted, so a new rule for doubts wouldn't cover it.
2. **After a fallback is dropped, 50 additions that never had it make every import take minutes.**
   - Input: 200,000 records, where record i is `i,pi@x,Nj,555-i` and j is i mod 1000, so 200 share each name. Add 50 records that have only an id and a name, from `new0` and N0 to `new49` and N49. Import the same records, with `name` as the only fallback.
   - Right: seconds at most. README.md's cost is a pass over the records for "each fix that has the old one", or 5 to 30 seconds for 2,000 fixes at this size. None of these 50 has an e-mail.
   - Got: 159 s, and 109 s for the next import. It took 0.1 s with both fallbacks, and 0.03 s once all 50 were confirmed. They're all listed as applied, so nothing says to confirm them. Ten additions took 30 s. Unlike in bug 2 above, every record has a key.

### For the owner to decide
I saw each of these. They follow the written rules, but could hurt.
- **A reason can hide that the record is a stranger, and confirming then deletes her.** Merge `2,b@x,Ann,555` into `1,a@x,Ann,`, taking `phone`. When the duplicate's id goes to `2,z@x,Zed,999`, the reason is only `row 1 has changed: phone is "999" instead of "555"`. Confirm it with no rows, and the data is just `1,a@x,Ann,999`.
- **If that merge had retired first, the reason is untrue.** It says that "the source has gone back to how it was", and names no row to check. Confirming deletes Zed in the same way. A retired correction gives that reason for a stranger too.
- **A fix can be listed as no longer needed while its mistake is back.** Correct `1,a@x,Jon,000` to John and 111, and let it retire. On `1,a@x,John,000` it's still retired, with nothing to review. So is an addition of `9,n@x,Nia,` that the source gains and then drops, if a newer `5,n@x,Bo,` remains. Nia is then in no record, and README.md says to remove retired fixes.
- **Changing the key turns off a fix's doubts,** since the old key then counts as a fallback that agrees. A phone correction of `1,a@x,Ann,` is held on `1,z@x,Zed,`. With the key `id` and `name`, or just `email`, Zed gets her phone unreviewed, though the new key differs too.
- **An identity that comes later doesn't protect a fix.** Correct the phone of `1,,Ann,`, and import `1,a@x,Ann,`. On `1,z@x,Zed,` and `2,a@x,Ann,`, Zed gets it unreviewed. The same happens if the fallback itself was added after the fix. README.md doesn't say to confirm the fixes then.
- **A misspelled field is accepted.** A merge that takes `phnoe` drops the duplicate and its phone. A suppression that's based on `nmae` goes on hiding a stub that has been filled in. With no fallbacks, an export that calls the key `ID` brings back a suppressed record and doubles an added one, with nothing to review.
- **One wrong import retires fixes until each is confirmed.** A correction that blanks a phone retires when an export lacks that column, and the number is in the next night's data. Importing the corrected data by mistake retires corrections and additions in the same way.
- **A merge's value can go with no review.** Merge `2,a@x,Ann,555` into `1,a@x,Ann,`, taking `phone`. With only `1,a@x,Ann,` it's held, but with only `7,a@x,Ann,` it's just missing.
- **A correction to a merge's duplicate is listed as applied,** though its value is nowhere in the data.
- **A repeated `correct` stores a second fix,** so removing the first doesn't undo it.
- **A default suppression depends on which fields the export writes.** One of `1,a@x,,` is held when the stub is filled in. If the export left those empty fields out, and no other record had them, the filled record stays hidden.
- **Sparse data makes default suppressions large.** With 200,000 four-field records and 5,000 field names in all, 2,000 of them saved as 229 MB, and the run peaked at 2.5 GB. README.md doesn't list that cost.
