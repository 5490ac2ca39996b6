# Notes

## Rules that must always hold
1. A fix applies by itself only while the source values that it was based on are unchanged. For a merge, that's in both records.
2. A fix that matches several records touches none of them. It's held for review, and its reason leaves out no matching row.
3. No import loses a fix. One that's missing, however high its count, or held as a doubtful match, applies again when the data that it was written for comes back. One that had retired never applies until it's confirmed.
4. Importing the same data twice changes nothing: the same answer, and the same stored fixes and counts.
5. The corrected data differs from the source only where an applied fix says so.
6. A fix retires only when the source itself says what the fix said.
7. When its record goes, a fix doesn't jump to a namesake that was there when the record was found. That's a guess from the data, and README.md gives its limits.
8. A correction, suppression or merge never applies to a doubtful record, retires on it, or is held on it as changed or as a returned mistake. A record is doubtful if it has none of the fix's old identities, or has only its key and shared fallbacks while an old fallback says that it's another record.
9. A merge never leaves a record out unless the record that it went into is in the corrected data.
10. After an import, a fix's count of missed imports is above 0 exactly when that import reported it as missing.
11. A well-formed ledger that's refused names its first damaged fix and the rule, in words that don't change.
12. A separate program can add the package, and run README.md's example as shown, without trusting the package or granting it anything.

## Other rules
- Values are compared as exact text, and an absent field equals an empty one. To match without regard to case or spacing, give the records a normalized field and use that as a fallback.
- A key or fallback with a blank part identifies nothing. A record that no key or fallback tells from the others, such as one of two identical rows, can't be fixed.
- A *namesake* is another record that shared one of a fix's identities when the fix was written, or in an import that found the fix's record. That identity then never picks a record. If no other identity finds the record, a correction or suppression is missing while at most one record has any of its identities, and is held while several do, even if they're just the old namesakes.
- So a record whose key was already shared when it was fixed is found by a fallback, and the shared key doesn't hold the fix while the record still has it.
- If the record that's found has lost one of the fix's identities, and any other record has that, the fix is held. That goes for a known namesake too, since renumbering looks just the same. A difference in a field that the fix corrects doesn't count as a loss.
- A key that finds one record counts as one match, even if a fallback fits that record and others.
- Nothing is learned from an import in which a fix matches several records. One that holds it on a single record, as changed or doubtful, does count that record's namesakes.
- A fix keeps the identities that it was written with, and doesn't take on its record's new key. Confirming it renews them, and counts its namesakes afresh.
- A correction to a key or a fallback looks for the corrected values too. It's held if another record turns up with them. It retires if the source makes the same change, unless the match is doubtful, or the old values have gone to another record. Then it's held, in the second case for several matches. Records that its known namesakes could account for don't hold it.
- A fix knows only its own corrected identities. So when the source makes one fix's rename, the record's other fixes can become doubtful matches.
- A held fix applies again by itself if the source goes back to its basis. A retired one needs confirming, and stays retired if it matches several records or none.
- A correction that the source has only partly made is held. Values that a correction merely repeats aren't stored.
- By default, a suppression watches the fields that the dataset had when it was written. A later column is ignored, even after the fix is confirmed. With `based_on: []` it watches nothing.
- A suppression never retires. Once its record is gone, it's kept as missing.
- A suppression wins over a correction to the same record, and both count as applied.
- A new correction that contradicts an applying one is refused, even if it only asks for the source's value back, and so is adding a record twice. To change either, remove the first fix. Two additions are of one record if either has the other's key, or its first usable fallback when that key is blank. Loading doesn't check for that, so a ledger that's been merged by hand can add one record twice.
- An addition is refused if the source has its key, or its first usable fallback when the key is blank. It retires when the source has all of its values that aren't blank, so a made-up key leads to a review.
- An addition stands beside the namesakes that were there when it was written or confirmed, however many they are, and is held for any other.
- An addition without a key can't stand beside a record that has its first usable fallback. It's held, and can't be confirmed, so it has to be removed and added again with a made-up key.
- An addition knows each of its namesakes again by any identity that was that record's alone, or by all of its values if it had none, with a field that it lacked counting as empty. An identity that the added record has too doesn't count. The key isn't enough if the record has none of that namesake's own fallbacks, and has one of them filled in with other values. As for a doubt, any of those identities that isn't for this source's key counts as a fallback. A namesake that isn't known again holds the addition until it's confirmed, and so does one that a saved ledger doesn't list.
- An addition that an earlier version saved, with `distinct_from`, knows a namesake again by its key whatever its fallbacks say, until it's confirmed.
- A merge looks for each of its records as a suppression would, and learns each one's namesakes even while the other matches several rows or none. A record counts as found even if it has changed or is doubtful.
- So a merge that takes a key or a fallback doesn't look for the kept record under the taken value. If the source makes that merge itself, the match can be doubtful, and the fix is then held until it's removed.
- A merge *gave a new value* if its two records differed in a taken field when it was written or last confirmed. One that gave none never retires.
- A merge's conflict lists every fix that it conflicts with. It names the kept row if any of those is due on that row, and otherwise the duplicate's. A fix that's held as a conflict is still due, so it holds and refuses others. A refusal names the oldest.
- A suppression of a merge's duplicate doesn't stop the kept record from getting the taken values.
- A merge is refused first for the same row twice, then for an absent row, then for a record that can't be identified, and last for a conflict. Confirming one whose records are found in one row counts as the same row twice. Giving a duplicate's row when confirming any other kind of fix is refused.
- An import that reports a fix as missing adds one to its count of missed imports, unless it has the same data as the import just before, even if that was on another night. Any other outcome, or confirming the fix, sets the count to 0. A count of 9223372036854775807 goes no higher.
- Two imports have the *same data* if they have the same key, the same fallbacks and equal records in the same order. The order of a record's fields doesn't matter. Data that comes back after a different import is counted again.
- A missing fix whose count is 0 gets 1 even from the same data. That happens if it was written or confirmed since the last import, or saved by a version that had no counts.
- A saved fix without a count has a count of 0. Otherwise, a saved ledger with a missing or unknown field, or with ids that are repeated, out of order or above `last_id`, is refused whole. So is one with a correction that sets nothing or isn't based on a field that it sets, a fix with no identities or an empty or blank one, a fix whose first identity has namesakes, or an addition whose identities aren't its record's or whose own record has a mark in `lookalikes` or `distinct_from`. Each of a merge's records has to meet those rules for identities, and have a basis for every taken field.
- If the first damaged fix breaks several of those rules, the message gives one, and a fault in its id comes first. Bad JSON, a missing or unknown field, or a value of the wrong type, such as a negative count, is reported before any rule, by its place in the text and not by an id.
