# Notes

## Open questions
- **Can a source give a deleted record's key to another record?** If it does, and the fix's record is gone, that looks just like an edit, so the fix applies if the values it was based on match. Base fixes on a name as well for such a source.
- **Should a retired fix apply again if the source goes back to the old value?** The spec doesn't say. That may be a real change and not the old mistake, so the fix is put up for review.
- **Is a suppression unnecessary once its record is gone?** The spec keeps a fix whose target goes missing, so it's kept, and never retires by itself.
- **Does a fix match several records if its key finds one, and its fallback fits that one and others?** It counts as one match, and applies. Otherwise nobody with a common name could be fixed.
- **Does an addition match the records that a person has said it isn't?** Holding it for those would mean that it could never be confirmed. So it stands beside those that were there when it was written or confirmed, however many they are, and is held for any other.

## Rules that must always hold
1. My fix applies by itself only while the source values it was based on are unchanged.
2. A fix that matches several records touches none of them, and is held for review.
3. No import loses a fix. One whose record goes missing is kept, and applies when the record is back.
4. Importing the same data twice changes nothing: the same answer, and the same stored fixes.
5. The corrected data differs from the source only where an applied fix says so.
6. A fix retires only when the source itself says what the fix said.
7. When its record goes, a fix doesn't jump to a namesake that was there when the record was found.

## Other rules
- Values are compared as exact text, and an absent field equals an empty one. To match without regard to case or spacing, give the records a normalized field and use that as a fallback.
- A key or fallback with a blank part identifies nothing. A record that no key or fallback tells from the others, such as one of two identical rows, can't be fixed.
- A *namesake* is another record that shared one of a fix's identities when the fix was written, or in an import that found the fix's record. That identity then never picks a record. If no other identity finds the record, a correction or suppression is missing while at most one record has any of its identities, and is held while several do, even if they're just the old namesakes.
- So a record whose key was already shared when it was fixed is found by a fallback, and the shared key doesn't hold the fix while the record still has it.
- If the record that's found has lost one of the fix's identities, and any other record has that, the fix is held. That goes for a known namesake too, since renumbering looks just the same. A difference in a field that the fix corrects doesn't count as a loss.
- Nothing is learned from an import in which a fix matches several records. If just one of them is left later, and its basis holds, the fix applies.
- A fix keeps the identities that it was written with, and doesn't take on its record's new key. Confirming it renews them, and counts its namesakes afresh.
- A correction to a key or a fallback looks for the corrected values too. It retires if the source makes the same change, and is held if another record turns up with them.
- A held fix applies again by itself if the source goes back to its basis. A retired one needs confirming, and stays retired if it matches several records or none.
- A correction that the source has only partly made is held. Values that a correction merely repeats aren't stored.
- By default, a suppression watches the fields that the dataset had when it was written. A later column is ignored, even after the fix is confirmed. With `based_on: []` it watches nothing.
- A suppression wins over a correction to the same record, and both count as applied.
- A new correction that contradicts an applying one is refused, even if it only asks for the source's value back, and so is adding a record twice. To change either, remove the first fix. Two additions are of one record if either has the other's key, or its first usable fallback when that key is blank.
- An addition is refused if the source has its key, or its first usable fallback when the key is blank. It retires when the source has all of its values that aren't blank, so a made-up key leads to a review.
- An addition knows each of its namesakes again by any identity that was that record's alone, or by all of its values if it had none. One that loses all of those holds the addition until it's confirmed, and so does one that a saved ledger doesn't list in `distinct_from`.
- Keys in the corrected data aren't checked for uniqueness.
- A saved ledger with a missing or unknown field, or with repeated ids, is refused whole. So is one with a correction that sets nothing or isn't based on a field that it sets, a fix with no identities or an empty or blank one, a fix whose first identity has namesakes, or an addition whose identities aren't its record's or whose `distinct_from` fits its own record.
