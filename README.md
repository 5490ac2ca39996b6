# handfixes
Every night an import overwrites the mistakes that someone fixed by hand the day before. This Stet package keeps those fixes, and lays them over each fresh dataset. It returns the corrected data, the fixes that a person has to review, and those that are no longer needed. It reads no files, and needs no trust or permissions.

## Terms
- A **record** maps field names to text. A **source** is one dataset of records, and a **row** is a position in it, counting from 0.
- The **key** is the fields that tell a record from the others, such as `id`. A **fallback**, such as `email`, finds a record whose key has changed. A record's values for either are one of its **identities**.
- A **fix** is one of four things. A **correction** changes some fields, a **suppression** leaves a record out, an **addition** adds one, and a **merge** folds a duplicate into the record to keep. A **ledger** holds the fixes.
- A fix's **basis** is the source values that prompted it. The fix only applies while they're unchanged.
- A record **matches** a fix if it has one of the identities that the fix stored. A **namesake** is a match other than the fix's own record. Once a fix has noted a namesake, that identity is **shared**, and no longer picks a record.

## The nightly routine
1. Load the ledger, and make a `Source` of the new data.
2. Call `reconcile`, and use the `records` of the report that it returns.
3. Have someone look at the report's `review` list, and confirm or remove those fixes.
4. Save the ledger, since an import updates it.

Add the package to your project with `stet add PATH/TO/THIS/FOLDER local/handfixes`. This program writes one fix, and carries it through three nights:

```stet
import local/handfixes { Ledger, Record, Source }

fn dataset(id: Str, city: Str) -> Source {
  ann: Record = Map.of_pairs([("id", id), ("email", "ann@example.com"), ("city", city)])
  Source([ann], key: ["id"], fallbacks: [["email"]])
}

fn main() {
  // Someone corrects row 0 of today's data.
  var ledger = Ledger()
  _ = ledger.correct(dataset("1", "Bth"), 0, Map.of_pairs([("city", "Bath")]), "a typo")
  var saved = ledger.to_json()  // Keep this in a file or a database.

  for source in [dataset("7", "Bth"), dataset("7", "York"), dataset("7", "Bath")] {
    ledger = Ledger.from_json(saved)
    report = ledger.reconcile(source)
    saved = ledger.to_json()  // An import updates the ledger, so save it again.

    Console.print(report.records[0]["city"])
    for item in report.review { Console.print("  review fix {item.fix.id}: {item.reason}") }
    for fix in report.retired { Console.print("  fix {fix.id} is no longer needed") }
    for fix in report.missing { Console.print("  fix {fix.id} can't find its record") }
  }
}
```
```text
Bath
York
  review fix 1: row 0 has changed: city is "York" instead of "Bth"
Bath
  fix 1 is no longer needed
```
On the first night Ann has a new id, and the fix finds her by her e-mail. On the second her city has changed, so a person is asked. On the third the source has mended the typo itself. demo/main.stet goes further, with CSV input and a review.

The report puts each fix in one of four lists:
- An `applied` fix has taken effect.
- A fix in `review` is **held**. It has no effect until it's confirmed, or the cause goes away.
- A `retired` fix is one that the source has made itself. It won't apply again unless it's confirmed. A suppression never retires.
- A `missing` fix can't find its record, and is kept until that's back. Its `missed_imports` counts the imports in a row that have missed it. Importing the same data again doesn't add to that count, though the same records in another order do.

`report.origins` says which row or addition each corrected record came from. `report.merged` gives each applied merge's `id`, `duplicate_row` and `kept_row`, so that you can repoint references.

## Calls
| Call | What it does |
|-|-|
| `Source(records, key, fallbacks)` | Indexes one dataset. An import tries the key, and then each fallback in order. |
| `source.rows_with(values)` | Returns the rows that have these values. |
| `ledger.correct(source, row, values, note, also_based_on)` | Changes some fields. It's based on those fields, and any others that you name. |
| `ledger.suppress(source, row, note, based_on)` | Leaves a record out. It's based on every field but the key, unless you name some. Do that if the data has a field such as a timestamp. |
| `ledger.add(source, record, note)` | Adds a record after the source's. Leave its key blank if you don't know it. |
| `ledger.merge(source, kept_row, duplicate_row, taken, note, also_based_on)` | Leaves a duplicate out, and gives the kept record its values for the `taken` fields, even blank ones. It's based on those fields in both records, and any others that you name. |
| `ledger.reconcile(source)` | Runs an import, and returns a `Report`. |
| `ledger.confirm(id, source, row, duplicate_row)` | Says that a fix is still right, and takes its basis and identities from this source. Give `row` if it matches several records or none. For a merge, that's the kept record. |
| `ledger.remove(id)` | Drops a fix. Nothing else does, so call it for the retired ones when you're done with them. |
| `ledger.fixes` | Lists the fixes, oldest first. |
| `ledger.to_json()`, `Ledger.from_json(text)` | Save and load the ledger. |

The four calls that write a fix return its id. A change that can't work fails with a `Refusal`, and leaves the ledger as it was. `from_json` refuses a damaged ledger, as in `"fixes[2]": fix 2 breaks a rule: its id is repeated`, but it can't notice every edit.

## Reviewing a held fix
Confirm a fix on the source that the reviewer saw. Removing it is always possible too.

| Reason | What happened | What a reviewer can do |
|-|-|-|
| `:changed` | The record no longer has the fix's basis. | Confirm the fix if it's still right. A merge then takes the duplicate's present values. |
| `:several_matches` | More than one row could be its record. The reason lists every match. | Confirm it with the right `row`, or `duplicate_row`. For an addition, remove it if one of the rows is its record, and otherwise do as for `:now_in_source`. |
| `:doubtful_match` | The record may be a stranger. It has only identities that the fix corrected, or a fallback differs and no unshared one agrees. | If it's the right record, confirm the fix, or remove it if the source has made the change. If it's a stranger, wait for the record, or confirm with the right row. |
| `:now_in_source` | A row may be the record that was added. | Remove the addition if so, and otherwise confirm it. If that's refused, remove it and add the record again with another key. |
| `:conflict` | Two fixes can't both apply. They give one field different values, or one leaves out a record that a merge needs. | Remove one of them. |
| `:mistake_returned` | The fix had retired, but the source has gone back to how it was. | Confirm it if that's a mistake again, and remove it if it's a real change. |
| `:kept_record_gone` | A merge finds only its duplicate, which stays in the data. | Wait for the kept record, or confirm with the `row` of another. |
| `:duplicate_gone` | A merge finds only its kept record, which lacks the taken values. | Confirm with the `duplicate_row`. If it has gone for good, remove the merge, and write a correction for the values that you want. |

NOTES.md has the exact rules.

## What to watch for
**Finding a record is a guess.**
- A stranger with the old key is taken for the record when no fallback contradicts it. So is anyone who takes on an unshared fallback, even if the key and the other fallbacks differ.
- If just one of several matches is left later, the fix can apply to it without review, though its own record may be one that left.
- A real change of e-mail or name can cost a review.
- Changing the key turns off a fix's check for doubtful matches, and an identity that its record gains later doesn't protect it, until the fix is confirmed.
- A count of missed imports can grow while the record is there, if all it has left is a shared identity. Look before you remove the fix.

**Retiring can surprise you.**
- A retired fix stays retired while only part of its mistake is back.
- One wrong import, such as one that lacks a column, can retire fixes until each is confirmed.

**Some mistakes aren't caught.**
- A misspelt field is accepted, and counts as a blank one.
- A correction or a merge can set a key that another record has.
- A suppression hides a duplicate even when its original has gone. Use a merge for a duplicate.

**Versions differ.**
- Earlier versions of this package can't load a ledger that has a merge, a count of missed imports above 0, or an addition that this version wrote or confirmed beside a namesake.
- Confirm the additions that an earlier version wrote beside namesakes. Until you do, a record with a namesake's old key is taken for that namesake, even if it's the added one.

**Everything is in memory.** With a million five-field records and 20,000 fixes, an import took 4 seconds, and a run that held two such datasets peaked at 1.4 GB. Writing a fix looks at all the others, which took up to 1 ms at that size. Four things cost more:
- If you drop or change a key or a fallback, each fix that has the old one takes a pass over the records in every import, until you confirm it. That was 5 to 30 seconds for 2,000 fixes on 200,000 records.
- An addition remembers each of its namesakes, so leave an unknown value blank. A placeholder that 20,000 records share makes each such addition take 2 MB or more.
- An import compares each pair of fixes on one record, which took 15 seconds for 20,000 merges into one.
- Sparse data with many field names makes default suppressions large, since each stores every name. Give them `based_on`.

## What's proved
These hold for every call that returns, on a ledger that nobody has edited by hand. `stet prove --list-claims` lists the exact claims.

**Writing a fix**
- A fix stores what you asked for, though a correction leaves out values that the record already has. It's based on every field that it overwrites or that you name.
- A new or confirmed fix would apply to the data that it was written for, were there no other fixes.
- A refused call changes nothing, `remove` drops only the fix that you name, and no two fixes share an id.

**An import**
- A correction, suppression or merge applies only to records that have its whole basis, and that each alone have one of its unshared identities.
- Unless it has retired, such a fix is held when several records match, except where one stands out. That one must be alone in having an unshared identity, and have every other unshared one that's in the source. The reason lists just the rows that match. A merge's two records are looked for separately.
- If this version wrote or confirmed it, such a fix never applies to a doubtful match, retires on one, or is held on one as changed or as a returned mistake.
- An addition is added only if it recognizes every record that matches it as one of the namesakes that a person saw. What's enough to recognize one is only tested.
- A fix retires only when the record that it finds says what the fix says.
- A fix that would otherwise apply is held exactly when it conflicts with another, except that a suppression never is.
- A source record in the corrected data has each value that an applied fix gives it, and every other value is the source's. Each applied addition is in the data.
- A record is left out only by a suppression, or by a merge into a record that's in the data.
- Each fix is in just one of the report's four lists. Its count of missed imports is above 0 exactly when it's in `missing`, and never affects what becomes of it.

**From night to night**
- An import drops no fix, and changes no basis. A fix that's marked as retired never applies until it's confirmed.
- A correction, suppression or merge that hasn't retired applies again, unless it conflicts, when the whole dataset that it was written for comes back.
- Until it's next confirmed, such a fix never jumps to another record that was there when it was written, or in an import that found its own, unless that record takes on one of its unshared identities.
- Importing the same data twice in a row returns the same report, and leaves the same fixes.
- Loading gives the very ledger that was saved. That relies on Stet's model of Maps, and on its JSON library's claims.

## What's only tested
- A fix follows its record to a new key. That depends on the order of its identities, and on its noting none as shared without cause.
- An import marks each fix that it lists as retired, and sends it back to review at the right time.
- A merge that doesn't apply is missing, held or retired as NOTES.md says.
- A count of missed imports gets past 1. New data is told from a repeat by a 64-bit fingerprint, and a collision would leave one miss uncounted.
- No record is in the corrected data twice, and the records and lists are in order.
- The right calls are refused and accepted, and each message and reason has the right words and differences.
- What `to_json` wrote is never refused, and ledgers from earlier versions still work.
- An import is quick enough, even beside many namesakes.

These have example tests. tests/model.tests also runs generated histories through a plain model, which finds records by the same method as the package. So tests/tracking.tests keeps track of which record is which, and checks that a fix stays with its own. test/outside.sh runs the example above in a new project that doesn't trust the package.
