# Notes

## Open questions
- **Can a source give a deleted record's key to another record?** If it does, and the fix's record is gone, that looks just like an edit, so the fix applies if the values it was based on match. Base fixes on a name as well for such a source.
- **Should a retired fix apply again if the source goes back to the old value?** The spec doesn't say. That may be a real change and not the old mistake, so the fix is put up for review.
- **Is a suppression unnecessary once its record is gone?** The spec keeps a fix whose target goes missing, so it's kept, and never retires by itself.
- **Does a fix match several records if its key finds one, and its fallback fits that one and others?** It counts as one match, and applies. Otherwise nobody with a common name could be fixed.
- **Does an addition match the records that a person has said it isn't?** Holding it for those would mean that it could never be confirmed. So it stands beside those that were there when it was written or confirmed, however many they are, and is held for any other.
- **Should a fix retire on a record that has only its corrected identity?** If id 1 is corrected to 7, and one night 1 is absent and a stranger has 7, the fix retires, as it would if the source had made the change. That's an exception to rule 3: the fix goes to review when its record is back, and is lost if it was removed meanwhile. The alternative is to hold it unless the other identities agree, which means a review whenever a source renumbers a record as it mends its name.
- **Once a fix has matched several records, must a person pick one?** If just one of them is left later, and its basis holds, the fix applies, though the one that left may have been its record. The alternative is to hold it until it's confirmed, but then one night of doubled rows sends every fix to review.
- **Must keys in the corrected data be unique?** They aren't checked. A correction can set a key that another record or an addition has, and a ledger that's been merged by hand can add one record twice. The alternative is to hold those fixes as conflicts, which would stop anyone from giving two records one key on purpose.
- **Should a suppression be held when more than its basis changes?** It goes on applying when the source adds a column, and when the source drops the original of a suppressed duplicate, which leaves neither in the data. Watching new columns would send every suppression to review when one is added.
- **Should an addition without a key be able to stand beside a namesake?** If the source gets a different record with its first usable fallback, it's held and can't be confirmed. It has to be removed, and added again with a made-up key. The alternative is to allow additions that no identity tells from a source record, which could then never retire by themselves.
- **Should a fix go on using a fallback that the caller has dropped?** It does until it's confirmed, so no fix is stranded, but that's slow (see README.md). The alternative is to ignore such identities.

## Rules that must always hold
1. My fix applies by itself only while the source values it was based on are unchanged.
2. A fix that matches several records touches none of them, and is held for review.
3. No import loses a fix. One whose record goes missing is kept, and applies when the record is back.
4. Importing the same data twice changes nothing: the same answer, and the same stored fixes.
5. The corrected data differs from the source only where an applied fix says so.
6. A fix retires only when the source itself says what the fix said.
7. When its record goes, a fix doesn't jump to a namesake that was there when the record was found.

## Other rules
- Values are compared as exact text, and an absent field equals an empty one. To match without regard to case or spacing, give the records a normalized field and use that as a fallback.
- A key or fallback with a blank part identifies nothing. A record that no key or fallback tells from the others, such as one of two identical rows, can't be fixed.
- A *namesake* is another record that shared one of a fix's identities when the fix was written, or in an import that found the fix's record. That identity then never picks a record. If no other identity finds the record, a correction or suppression is missing while at most one record has any of its identities, and is held while several do, even if they're just the old namesakes.
- So a record whose key was already shared when it was fixed is found by a fallback, and the shared key doesn't hold the fix while the record still has it.
- If the record that's found has lost one of the fix's identities, and any other record has that, the fix is held. That goes for a known namesake too, since renumbering looks just the same. A difference in a field that the fix corrects doesn't count as a loss.
- Nothing is learned from an import in which a fix matches several records.
- A fix keeps the identities that it was written with, and doesn't take on its record's new key. Confirming it renews them, and counts its namesakes afresh.
- A correction to a key or a fallback looks for the corrected values too. It retires if the source makes the same change, and is held if another record turns up with them.
- A held fix applies again by itself if the source goes back to its basis. A retired one needs confirming, and stays retired if it matches several records or none.
- A correction that the source has only partly made is held. Values that a correction merely repeats aren't stored.
- By default, a suppression watches the fields that the dataset had when it was written. A later column is ignored, even after the fix is confirmed. With `based_on: []` it watches nothing.
- A suppression wins over a correction to the same record, and both count as applied.
- A new correction that contradicts an applying one is refused, even if it only asks for the source's value back, and so is adding a record twice. To change either, remove the first fix. Two additions are of one record if either has the other's key, or its first usable fallback when that key is blank.
- An addition is refused if the source has its key, or its first usable fallback when the key is blank. It retires when the source has all of its values that aren't blank, so a made-up key leads to a review.
- An addition knows each of its namesakes again by any identity that was that record's alone, or by all of its values if it had none. One that loses all of those holds the addition until it's confirmed, and so does one that a saved ledger doesn't list in `distinct_from`.
- A saved ledger with a missing or unknown field, or with repeated ids, is refused whole. So is one with a correction that sets nothing or isn't based on a field that it sets, a fix with no identities or an empty or blank one, a fix whose first identity has namesakes, or an addition whose identities aren't its record's or whose `distinct_from` fits its own record.
