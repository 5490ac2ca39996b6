# Notes
These use README.md's terms, and two more. A fix is *due* if it would apply, were there no other fixes. Its *old* identities are those that the source gave its record when the fix was written or last confirmed.

## Rules that must always hold
1. A fix applies by itself only while the source values that it was based on are unchanged. For a merge, that's in both records.
2. A fix that matches several records touches none of them. It's held for review, and its reason leaves out no matching row.
3. No import loses a fix. One that's missing, however high its count, or held as a doubtful match, applies again when the data that it was written for comes back. One that had retired never applies until it's confirmed.
4. Importing the same data twice changes nothing: the same answer, and the same stored fixes and counts.
5. The corrected data differs from the source only where an applied fix says so.
6. A fix retires only when the source itself says what the fix said.
7. When its record goes, a fix doesn't jump to a namesake that was there when the record was found. That's a guess from the data, and README.md gives its limits.
8. A correction, suppression or merge never applies to a doubtful record, retires on it, or is held on it as changed or as a returned mistake. A record is doubtful if it has none of the fix's old identities, or has only its key and shared fallbacks while an old fallback says that it's another record.
9. A merge never leaves a record out unless the record that it went into is in the corrected data.
10. After an import, a fix's count of missed imports is above 0 exactly when that import reported it as missing.
11. A well-formed ledger that's refused names its first damaged fix and the rule, in words that don't change.
12. A separate program can add the package, and run README.md's example as shown, without trusting the package or granting it anything.

## Other rules
### Finding a record
- Values are compared as exact text, and an absent field equals an empty one. To ignore case or spacing, give the records a normalized field and use that as a fallback.
- A key or fallback with a blank part identifies nothing. A record that no key or fallback tells from the others, such as one of two identical rows, can't be fixed.
- A fix notes its namesakes when it's written, and in each import that finds its record, even a changed or doubtful one. It learns nothing from several matches. It never takes on its record's new identities, until confirming renews them and counts its namesakes afresh.
- An unshared identity that finds one record counts as one match, even if a later or shared one fits that record and others. So a record whose key was already shared is found by a fallback.
- If no unshared identity finds the record, a correction or suppression is missing while at most one record matches. It's held while several do, even if they're just the old namesakes.
- If the record that's found has lost one of the fix's identities, and any other record has that, the fix is held for several matches. That goes for a known namesake too, since renumbering looks just the same.
- A correction to a key or a fallback looks for the corrected values too, and retires if the source makes the change and the match isn't doubtful. But it's held for several matches while another record has either the old values or the corrected ones, unless its known namesakes could account for that.
- A fix knows only its own corrected identities. So when the source makes one fix's rename, the record's other fixes can become doubtful matches.

### Doubtful matches
- An old fallback says that it's another record if the record has it filled in, with values that are neither the old nor the corrected ones. Any unshared fallback that agrees, old or corrected, outweighs that. Here a fallback is also shared if another record in this import has it, and any stored identity that isn't for this source's key counts as a fallback. Additions are never doubted.
- The reason lists each differing field of the old identities and of the basis, once. A doubt that replaces retiring lists only the old identities.

### Corrections, suppressions and retiring
- A correction that the source has only partly made is held as changed.
- By default, a suppression watches the fields that the dataset had when it was written. A later column is ignored, even after the fix is confirmed, since confirming keeps the same fields. With `based_on: []` it watches nothing.
- A retired correction or addition is held as a returned mistake where it would otherwise be due, or as a doubtful match where only a doubt would have stopped it. Otherwise it stays retired.

### Additions
- An addition's *best identity* is its key, or its first usable fallback when the key is blank. It can't be written or confirmed while the source has that. Nor can it beside another addition that hasn't retired, if either record has the other's best identity. Loading doesn't check for that, so a ledger that's been merged by hand can add one record twice.
- An addition retires when the one record that it finds has all of its values that aren't blank, so a made-up key leads to a review.
- It stands beside the namesakes that were there when it was written or confirmed. Any other match holds it, as now in the source if there's one, or for several matches. So does a namesake that a saved ledger doesn't list.
- It knows each namesake again by any identity that was that record's alone, and that the added record lacks. If there was none, it uses all of that record's values, with an absent field counting as empty. The key isn't enough if the record has none of that namesake's own fallbacks, and has one of them filled in with other values. As for a doubt, any identity that isn't for this source's key counts as a fallback.

### Merges
- The kept record keeps its place and its origin. Several duplicates can go into one record, by a merge each.
- A merge looks for each of its records as a suppression would, and learns each one's namesakes even while the other matches several rows or none. So it doesn't look for the kept record under a key or fallback that it takes. If the source makes that merge itself, the match can be doubtful, and the fix is then held until it's removed.
- A merge *gave a new value* if its two records differed in a taken field when it was written or last confirmed. The first line of this table that fits says what becomes of a merge.

  | It finds | The merge is |
  |-|-|
  | Several rows for either record | held for several matches, with that record's rows, or the kept one's if both have several |
  | Neither record | missing |
  | Only the duplicate | held as `:kept_record_gone` |
  | Only the kept record, or both in one row | missing if it gave no new value. Otherwise it's held as `:duplicate_gone` if the row lacks a taken value, or else it retires unless the match is doubtful |
  | That either has changed or is doubtful | held for that. It names a doubtful record before a changed one, and otherwise the kept record first |
  | Both as they were | due |
- A retired merge is held whenever its records are each found alone, in different rows. That's as a doubtful match if either is doubtful, and otherwise as a returned mistake.
- A merge is refused first for the same row twice, then for an absent row, then for a record that can't be identified, and last for a conflict. Confirming one whose records are found in one row counts as the same row twice. Confirming any other fix with a duplicate's row is refused, and so is confirming an addition with a row.

### Conflicts
- Two fixes that are due on one row conflict if they give one field different values, or if one is a merge that keeps the row while the other suppresses it or merges it away, or if both merge it away. A merge is due on both of its rows.
- Both are held, except that a suppression still applies. A fix that's held as a conflict is still due, so it holds and refuses others. The reason lists every fix that it conflicts with. A merge's reason names the kept row if any of those is due there, and otherwise the duplicate's.
- A new or confirmed fix that would conflict is refused, and the refusal names the oldest other fix. So is a new correction that asks for a source value back which a due fix replaces.
- Other fixes to a record that's suppressed or merged away count as applied, though they don't show in the data. Suppressing a merge's duplicate doesn't stop the kept record from getting the taken values.

### Counts of missed imports
- An import that reports a fix as missing adds one to its count, unless it has the same data as the import just before and the count is already above 0. Its report has the new count. Confirming the fix sets the count to 0, and 9223372036854775807 goes no higher.
- Two imports have the *same data* if they have the same key, the same fallbacks and equal records in the same order, even on different nights. The order of a record's fields doesn't matter.

### Loading
- A saved fix without a count has a count of 0. Otherwise, a saved ledger with a missing or unknown field, or with ids that are repeated, out of order or above `last_id`, is refused whole. So is one with a correction that sets nothing or isn't based on a field that it sets, a fix with no identities or an empty or blank one, a fix whose first identity has namesakes, or an addition whose identities aren't its record's or whose own record has a mark in `lookalikes` or `distinct_from`. Each of a merge's records has to meet those rules for identities, and have a basis for every taken field.
- If the first damaged fix breaks several of those rules, the message gives one, and a fault in its id comes first. Bad JSON, a missing or unknown field, or a value of the wrong type, such as a negative count, is reported before any rule, by its place in the text and not by an id.
- Decoding a `Ledger` with the json module refuses a ledger that breaks those rules too, but doesn't name the fix.
