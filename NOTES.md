# Notes

## Open questions
- **Can a source give a deleted record's key to another record?** If it does, and the fix's record is gone, that looks just like an edit, so the fix applies if the values it was based on match. Base fixes on a name as well for such a source.
- **Should a retired fix apply again if the source goes back to the old value?** The spec doesn't say. That may be a real change and not the old mistake, so the fix is put up for review.
- **Is a suppression unnecessary once its record is gone?** The spec keeps a fix whose target goes missing, so it's kept, and never retires by itself.

## Rules that must always hold
1. My fix applies by itself only while the source values it was based on are unchanged.
2. A fix that matches several records touches none of them, and is held for review.
3. No import loses a fix. One whose record goes missing is kept, and applies when the record is back.
4. Importing the same data twice changes nothing: the same answer, and the same stored fixes.
5. The corrected data differs from the source only where an applied fix says so.
6. A fix retires only when the source itself says what the fix said.
7. When its record goes, a fix doesn't jump to a namesake that was there when the record was found.
