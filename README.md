# handfixes
A Stet package that keeps manual fixes on top of records that an import regenerates. It stores each correction, suppression or added record with the source values that prompted it. Give it a fresh dataset, and it returns the corrected data, a review queue, and the fixes that the source has made unnecessary. It reads no files and needs no permissions.

Add it to your project with `stet add PATH/TO/THIS/FOLDER local/handfixes`, and then:

```stet
import local/handfixes { Ledger, Record, Source }

fn dataset(id: Str, city: Str) -> Source {
  ann: Record = Map.of_pairs([("id", id), ("email", "ann@example.com"), ("city", city)])
  Source([ann], key: ["id"], fallbacks: [["email"]])
}

fn main() {
  // Someone corrects row 0 of today's data.
  var ledger = Ledger()
  _ = ledger.correct(dataset("1", "Bth"), 0, Map.of_pairs([("city", "Bath")]), "a typo")
  var saved = ledger.to_json()  // Keep this in a file or a database.

  for source in [dataset("7", "Bth"), dataset("7", "York"), dataset("7", "Bath")] {
    ledger = Ledger.from_json(saved)
    report = ledger.reconcile(source)
    saved = ledger.to_json()  // An import updates the ledger, so save it again.

    Console.print(report.records[0]["city"])
    for item in report.review { Console.print("  review fix {item.fix.id}: {item.reason}") }
    for fix in report.retired { Console.print("  fix {fix.id} is no longer needed") }
    for fix in report.missing { Console.print("  fix {fix.id} can't find its record") }
  }
}
```
```text
Bath
York
  review fix 1: row 0 has changed: city is "York" instead of "Bth"
Bath
  fix 1 is no longer needed
```
demo/main.stet goes further, with CSV input, each kind of fix and a review.

## Calls
A `Record` maps field names to text. A `row` is a position in the **source**, counting from 0. For a record of the corrected data, `report.origins` says which row or addition it came from.

| Call | What it does |
|-|-|
| `Source(records, key, fallbacks)` | Indexes one dataset. The key and each fallback are lists of field names. |
| `source.rows_with(values)` | Returns the rows that have these values. |
| `ledger.correct(source, row, values, note, also_based_on)` | Changes some fields. It's based on those fields, and any others that you name. |
| `ledger.suppress(source, row, note, based_on)` | Leaves a record out. It's based on every field but the key, unless you name some. Do that if the data has a field such as a timestamp. |
| `ledger.add(source, record, note)` | Adds a record after the source's. Leave its key blank if you don't know it. |
| `ledger.reconcile(source)` | Runs an import, and returns a `Report`. |
| `ledger.confirm(id, source, row)` | Says that a fix is still right, and bases it on this source. Give `row` if it matches several records or none. |
| `ledger.remove(id)` | Drops a fix. Nothing else does, so call it for the retired ones when you're done with them. |
| `ledger.fixes` | Lists the fixes, oldest first. |
| `ledger.to_json()`, `Ledger.from_json(text)` | Save and load the ledger. |

`correct`, `suppress` and `add` return the fix's id. A call that can't work fails with a `Refusal`, and changes nothing.

## What an import does with a fix
It looks for the record by its key, and then by each fallback in order.

| It finds | A correction or suppression | An addition |
|-|-|-|
| One record that says what the fix says | `retired` (a correction only) | `retired` |
| One record whose basis is unchanged | `applied` | |
| One other record | `review`, as `:changed` | `review`, as `:now_in_source` |
| Several, or the key and a fallback find different ones | `review`, as `:several_matches` | the same, unless they may all be known namesakes |
| None, or just one that may be a known namesake | `missing`, and kept | `applied` |

Corrections that give one field different values are held as `:conflict`. A retired fix that would apply again is held as `:mistake_returned`. A fix that's held has no effect on the data. NOTES.md has the finer rules.

Everything is in memory. With a million five-field records and 20,000 fixes, an import took 4 seconds, and a run that held two such datasets peaked at 1.4 GB. Writing a fix looks at all the others, which took about 0.4 ms each over those 20,000.

## What's proved
These hold for every call that returns. A fix's *identities* are the key and fallback values that it stores.
- A correction or suppression applies only to a record that has all of its basis values, and that's the only record with one of its identities. A new correction's basis covers every field that it overwrites.
- A fix that hasn't retired is held for review if its search ends with several records, and is kept as missing if it ends with none (an addition is then added). If an identity that isn't known to be shared fits some record, the search never ends with none, or with a record that it doesn't fit.
- A fix retires only when the record that it finds says what the fix says.
- An import drops no fix, and changes no fix's id, note, action or basis. No two fixes share an id.
- Importing the same data twice returns the same report, and leaves the same fixes.
- Each value in the corrected data is the source's or comes from an applied fix. A source record is left out exactly when a suppression applies to it.
- `rows_with` returns exactly the rows that match.

## What's only tested
- Which identities a fix stores, and counting the other records that share them, so that it doesn't jump to a namesake.
- The basis of a suppression or a confirmed fix, finding conflicts, the refusals, and saving and loading.
- That every applied correction and addition shows in the data, the order of the records, and which list of the report a held, retired or missing fix is put in.

These have example tests, and generated histories of imports and fixes are compared with a plain model.
