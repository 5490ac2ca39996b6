# handfixes
A Stet package that keeps manual fixes on top of records that an import regenerates. It stores each correction, suppression, merge or added record with the source values that prompted it. Give it a fresh dataset, and it returns the corrected data, a review queue, and the fixes that the source has made unnecessary. It reads no files and needs no permissions.

Add it to your project with `stet add PATH/TO/THIS/FOLDER local/handfixes`, and then:

```stet
import local/handfixes { Ledger, Record, Source }

fn dataset(id: Str, city: Str) -> Source {
  ann: Record = Map.of_pairs([("id", id), ("email", "ann@example.com"), ("city", city)])
  Source([ann], key: ["id"], fallbacks: [["email"]])
}

fn main() {
  // Someone corrects row 0 of today's data.
  var ledger = Ledger()
  _ = ledger.correct(dataset("1", "Bth"), 0, Map.of_pairs([("city", "Bath")]), "a typo")
  var saved = ledger.to_json()  // Keep this in a file or a database.

  for source in [dataset("7", "Bth"), dataset("7", "York"), dataset("7", "Bath")] {
    ledger = Ledger.from_json(saved)
    report = ledger.reconcile(source)
    saved = ledger.to_json()  // An import updates the ledger, so save it again.

    Console.print(report.records[0]["city"])
    for item in report.review { Console.print("  review fix {item.fix.id}: {item.reason}") }
    for fix in report.retired { Console.print("  fix {fix.id} is no longer needed") }
    for fix in report.missing { Console.print("  fix {fix.id} can't find its record") }
  }
}
```
```text
Bath
York
  review fix 1: row 0 has changed: city is "York" instead of "Bth"
Bath
  fix 1 is no longer needed
```
demo/main.stet goes further, with CSV input, corrections, a suppression, an addition and a review.

## Calls
A `Record` maps field names to text. A `row` is a position in the **source**, counting from 0. For a record of the corrected data, `report.origins` says which row or addition it came from.

| Call | What it does |
|-|-|
| `Source(records, key, fallbacks)` | Indexes one dataset. The key and each fallback are lists of field names. |
| `source.rows_with(values)` | Returns the rows that have these values. |
| `ledger.correct(source, row, values, note, also_based_on)` | Changes some fields. It's based on those fields, and any others that you name. |
| `ledger.suppress(source, row, note, based_on)` | Leaves a record out. It's based on every field but the key, unless you name some. Do that if the data has a field such as a timestamp. |
| `ledger.add(source, record, note)` | Adds a record after the source's. Leave its key blank if you don't know it. |
| `ledger.merge(source, kept_row, duplicate_row, taken, note, also_based_on)` | Leaves a duplicate out, and gives the kept record its values for the `taken` fields. It's based on those fields in both records, and any others that you name. |
| `ledger.reconcile(source)` | Runs an import, and returns a `Report`. |
| `ledger.confirm(id, source, row, duplicate_row)` | Says that a fix is still right, and bases it on this source. Give `row` if it matches several records or none. For a merge, that's the kept record, and `duplicate_row` is the duplicate. |
| `ledger.remove(id)` | Drops a fix. Nothing else does, so call it for the retired ones when you're done with them. |
| `ledger.fixes` | Lists the fixes, oldest first. |
| `fix.missed_imports` | Says how many imports in a row have reported the fix as missing. |
| `ledger.to_json()`, `Ledger.from_json(text)` | Save and load the ledger. |

`correct`, `suppress`, `add` and `merge` return the fix's id. A call that can't work fails with a `Refusal`, and changes nothing.

## What an import does with a fix
It looks for the record by its key, and then by each fallback in order.

| It finds | A correction or suppression | An addition |
|-|-|-|
| One record that says what the fix says | `retired` (a correction only), unless the match is doubtful | `retired` |
| One record whose basis is unchanged | `applied`, unless the match is doubtful | |
| One other record | `review`, as `:changed`, unless the match is doubtful | `review`, as `:now_in_source` |
| Several, or the key and a fallback find different ones | `review`, as `:several_matches` | the same, unless they're all known namesakes |
| None, or just one that may be a known namesake | `missing`, and kept | `applied`, but `:now_in_source` if that one isn't a namesake that a person saw |

Corrections that give one field different values are held as `:conflict`. A retired fix that would apply again is held as `:mistake_returned`, unless the match is doubtful. A `:several_matches` reason lists, in order, every row that has any of the fix's identities, shared or not. A fix that's held has no effect on the data. NOTES.md has the finer rules.

### How long a fix has been missing
Each fix in a report or in `ledger.fixes` has `missed_imports`, which counts the imports in a row, up to the latest, that have reported it as missing. A report's counts include that import. The count is 0 for a new or confirmed fix, and after an import that applies it, holds it or lists it as retired. It's saved with the ledger, and one from an earlier version loads with every count at 0. It's only there for you to read, so removing a fix is still up to you.

**Importing the same data again doesn't add to a count,** since that has to change nothing. So a rerun is safe, but a night on which the source didn't change at all isn't counted either. The same records in another order count as new data. To tell, a missing fix keeps a 64-bit fingerprint of the data in `last_missed_in`.

### Doubtful matches
A fix's *old* identities are the key and fallback values that the source gave its record when the fix was written or last confirmed. A correction or suppression that would apply to a record, retire on it, or be held on it as changed or as a returned mistake, goes to `review` as `:doubtful_match` if either of these is true:
- The record has none of the old identities, but only corrected ones.
- The record has none of the fix's unshared fallbacks, old or corrected, and has an old one filled in with values that are neither the old nor the corrected ones. A fallback is shared if the fix has noted a namesake for it, or another record in this import has it. One with a blank part isn't filled in. Any stored identity that isn't for this source's key counts as a fallback.

The reason lists each differing field of the old identities and of the basis, once, as in `row 0 may be another record: name is "Zed" instead of "Ann"`. It leaves out the basis if the fix would have retired on that record. The fix applies by itself when its record is back, unless it had already retired. If this is its record, confirm it, which needs no row, or remove it if the source has made the change. Additions are never doubted.

These rules are guesses, and have limits:
- A namesake with the old key, or any other stranger, is still taken for the record when no fallback contradicts it.
- So is a newcomer with an unshared fallback, even if the key and the other fallbacks differ.
- A real change of e-mail or of name can cost a review. So does the source's making a correction that changes all of a record's identities.

### An addition's namesakes
An addition stands beside the namesakes that a person saw, which it keeps in `lookalikes`. It knows each again by a key or fallback that was that record's alone. But the key isn't enough when the record has none of those fallbacks, and has one of them filled in with other values. So a namesake's real change of e-mail can cost a review, and a record with a namesake's key is still taken for it when no fallback contradicts that.

### Merges
When a merge applies, the kept record keeps its place and origin, and gets the duplicate's source value for each taken field, even a blank. `report.merged` gives each applied merge's `id`, `duplicate_row` and `kept_row`, oldest first, so that you can repoint references. Several duplicates can go into one record, by a merge each.

An import looks for each of the two records as it would for a suppression's. The first line that fits decides.

| It finds | The merge is |
|-|-|
| Several rows for either record | held as `:several_matches`, with every row that matches that record, or the kept one if both have several |
| Neither record | `missing` |
| Only the duplicate | held as `:kept_record_gone` |
| Only the kept record, or both in one row | `missing` if it gave that record no new value. Otherwise it's `retired` if the row has every taken value, unless the match is doubtful, and held as `:duplicate_gone` if the row doesn't |
| That either has changed or is doubtful | held for that. It names a doubtful record before one that has merely changed, and otherwise the kept record first |
| Both as they were | *due*, and `applied` unless it conflicts |

A retired merge is held as `:mistake_returned` whenever its records are each found alone, in different rows, or as `:doubtful_match` if either of them is doubtful. Confirming a merge takes the duplicate's present values, and needs two records. So if the duplicate has gone for good, remove the merge, and write a correction for any values that you still want.

A due merge conflicts with another due fix that:
- suppresses its kept record;
- is a merge with the same duplicate, or one where either's duplicate is the other's kept record;
- corrects either record, or merges into the same kept record, and gives one of its taken fields a different value.

Both are held as `:conflict`, except that a suppression still applies. A new or confirmed fix that would be in such a conflict is refused, and so is a new correction that asks for a value back which a due merge replaces. Other fixes apply alongside a merge. Those on the duplicate count as applied, and don't reach the kept record.

### What to watch for
- **Keys in the corrected data needn't be unique.** A correction or a merge can set a key that another record or an addition has.
- **The last of several matches can get a fix.** If just one of them is left later, and the basis holds, the fix can apply without review, though its own record may be one that left.
- **A suppression hides a duplicate whose original has gone,** which leaves neither in the data. Use a merge for a duplicate.
- **Earlier versions of this package can't load a ledger that has a merge, a fix whose count of missed imports is above 0, or an addition that this version wrote or confirmed beside a namesake.**
- **Confirm the additions that an earlier version wrote beside namesakes.** Until you do, a record with a namesake's old key is taken for that namesake, even if it's the added one.

### Time and memory
Everything is in memory. With a million five-field records and 20,000 fixes, an import took 4 seconds, and a run that held two such datasets peaked at 1.4 GB. Writing a fix looks at all the others, which took about 0.4 ms each over those 20,000. A merge took about 1 ms. A source's fingerprint takes about 0.1 seconds for each million records. An addition adds about 0.1 seconds to an import for each 20,000 of its namesakes, whatever tells them apart. Three things cost more:
- If you drop or change a key or a fallback, each fix that has the old one takes a pass over the records in every import, until you confirm it. That was 5 to 30 seconds for 2,000 fixes on 200,000 records.
- An addition stores a mark for each of its namesakes, and a `:several_matches` reason lists every row that matches, namesakes included. So leave an unknown value blank. A placeholder that 20,000 records share makes each such addition take 2 MB or more.
- An import compares each pair of fixes that are due on one record. With 2,000 merges into a single record that took 0.2 seconds, and with 20,000 it took 15.

## What's proved
These hold for every call that returns, on a ledger that nobody has edited by hand. They use these words:
- A fix's *identities* are the key and fallback values that it stores. A record *matches* if it has any of them.
- An identity is *shared* if the fix has noted that another record had it, and otherwise *unshared*.
- A fix's *basis* is the source values that it's based on.
- A fix is *due* if it would apply, were there no other fixes.

Several rules depend on an identity being unshared. It's only tested that a fix never notes one as shared without cause. So **following a record to a new key is tested, and not proved.**

**Writing a fix**
- `rows_with` returns exactly the rows that have your values.
- A correction stores just the values that you gave, apart from those that the record already has. An addition stores your record. A fix stores each of its record's identities that has no blank in it.
- Every correction is based on each field that it overwrites. A new fix is also based on the fields that you name, and a suppression without `based_on` on all but the key. Confirming keeps the same fields. The basis has the record's values at the time.
- A new correction is refused if an earlier one that's due on the record gives another value to a field that you named, even one that you set to the source's value.
- A new or confirmed fix is due in the data that it was written for, and the other fixes are left alone.
- `remove` drops only the fix that you name, and a refused call changes nothing. No two fixes share an id.

**What an import decides,** for a fix that isn't a merge and hasn't retired
- A correction or suppression applies only to a record that has all of its basis values, and that alone has one of its unshared identities.
- If several records match a correction or suppression, it's held, unless one stands out. That one must be alone in having an unshared identity, and have every other unshared one that's in the source.
- A correction or suppression is missing exactly when no record matches, or just one does and only by a shared identity.
- A fix never applies to a record, or retires on it, while another record has one of the fix's identities that this one lacks, even a shared one. Fields that the fix corrects are left out of that comparison.
- If just one record matches, by an unshared identity, and its basis is unchanged, a correction or suppression is due, retires or is held as a doubtful match.
- A due correction is held as a conflict exactly when another correction or a merge that's due on that record gives one of its fields a different value.
- An addition is added exactly when each record that matches it is known again by its *marks*, and none of its identities fits more records than it has noted. The marks, in `lookalikes`, are values of the records that matched when it was written or confirmed, kept together for each record. Each is an identity or a whole record, and none fits the added record. Which marks are enough to know a record again, and so that a contradicted key isn't, is only tested.
- A fix retires only when the record that it finds says what the fix says.

**Merges**
- A new merge takes the fields that you gave, and is based on just those and the others that you name, in both records. Confirming keeps the same fields, and uses the rows that you give.
- A merge looks for each of its records, and notes its namesakes, as a suppression with the same identities and basis would. Unless it has retired, it's due exactly when both suppressions would be, on different rows, and it's held for several matches exactly when either would be.
- A merge applies only while both of its records have all of their basis values.
- A merge never leaves a record out unless the record that it went into is in the corrected data.
- A due merge is held exactly when it's in one of the conflicts that are listed above. A suppression is never held for one.
- A merge retires only if it gave a new value, and the kept record that it finds has every taken value.

**Reasons and doubts**
- A correction, suppression or merge never applies to a record that meets either condition under "Doubtful matches", and never retires on one, though a fix that has already retired may stay so. A merge retires on its kept record.
- It's never held as changed, or as a returned mistake, while a record that it has found meets either condition.
- A correction or suppression is only held as doubtful if its record meets one. These three rules are for a fix that this version wrote or confirmed.
- A reason for several matches lists just the rows that match, in order. For a merge, those are the kept record's if that's held for several, and otherwise the duplicate's.

**The report**
- Each fix is in just one of `applied`, `review`, `retired` and `missing`, as the import decided.
- A source record is left out exactly when a suppression applies to it, or it's an applied merge's duplicate. Each applied addition is in the data. That no record is listed twice is only tested.
- A source record in the data has each value that an applied correction or merge gives it. Every other value is the source's.
- `merged` has the id and rows of each applied merge, and of nothing else.

**Counts of missed imports**
- After an import, a fix's count is above 0 exactly when that import reported it as missing. An addition's is 0, and so is that of a fix that has just been written or confirmed.
- An import that misses a fix adds one to its count, up to the largest Int, unless it takes the data for a repeat of the import that it last counted. Telling new data from a repeat is only tested, so it isn't proved that a count ever gets past 1.
- However high its count, a fix is kept, and is due, held, retired or missing just as it would be with a count of 0.

**From night to night**
- An import drops no fix. It changes only what a fix has noted of namesakes and missed imports, and whether it's marked as retired.
- A fix that's marked as retired never applies until it's confirmed. That an import marks each fix that it lists as retired is only tested.
- After any number of imports, a correction, suppression or merge that hasn't retired is due again if the whole dataset that it was written for comes back.
- Until it's next confirmed, such a fix never applies to another record that was there when it was written, or in an import that found its record. **The exception is a record that takes on one of the fix's unshared identities,** as when renumbering gives it the old key. With only that key, it's taken only when no old fallback contradicts it.
- Loading gives the very ledger that was saved, so all of this holds across a save and a load. That relies on Stet's model of Maps, and on its JSON library's claims.
- Importing the same data twice in a row returns the same report, and leaves the same fixes, with the same counts. With a save and a load between, it saves the same text too.

## What's checked when a ledger is loaded
`from_json` refuses a ledger that has repeated ids, a correction that isn't based on a field that it sets, a merge that isn't based on a taken field in both records, a negative count, or a fix whose identities are missing, empty or blank, even a duplicate's. NOTES.md has the whole list. It can't tell that someone has otherwise edited a value or a count, or cut down a suppression's basis.

For a well-formed ledger, its `json.Error` gives the position and id of the first fix that breaks a rule, and says which, as in `"fixes[2]": fix 2 breaks a rule: its id is repeated`. The search is proved to find that fix. The message, and which rule it names, are only tested. Decoding a `Ledger` with the json module yourself refuses the same damage, but doesn't name the fix.

## What's only tested
Besides the gaps that are named under "What's proved":
- Which other calls of `correct`, `suppress`, `add`, `merge` and `confirm` are refused, and which are accepted. That includes adding a record twice.
- That what `to_json` wrote is never refused. It's proved for the same JSON without its indentation.
- That a fix which an earlier version saved is doubted in the same way, has a count of 0, and stands beside the namesakes in its `distinct_from`.
- How long an import takes. test/many_namesakes.stet times additions beside many namesakes.
- That equal data has the same fingerprint, and other data has another. Two datasets could share one by chance or design, which would leave one missed import uncounted.
- The order in which a fix tries its identities, that a correction also looks for its corrected ones, the exact counts of namesakes, and whether an addition marks a namesake by its identities or by all of its values.
- Whether a merge that isn't due is missing, held or retired, and for what reason, beyond the points above. That includes which record a doubt names.
- The order of the records and of the report's lists, the differences that a reason lists, the rows that the other reasons name, and when a retired fix goes back to review.

These have example tests. tests/model.tests also runs generated histories through a plain model, which has to agree on every report, count and refusal. That model finds records by the same method as the package, so tests/tracking.tests keeps track of which record is which, and checks that a fix stays with its own, that a merge loses nobody and that an addition isn't doubled.

test/outside.sh adds the package to a new project, by the command at the top of this page. It checks that no trust or grant is asked for, that the first example prints what's shown, and that three damaged ledgers are refused there in the exact words.
