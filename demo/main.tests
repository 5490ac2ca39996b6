import system { FakeLog, FakeStdout }

test "the fixes are reapplied, retired, kept and reviewed" {
  var stdout = FakeStdout.new()
  code = with Console = edit stdout, Log = FakeLog.new() { main() }
  expect code == 0
  expect stdout.out.utf8_lossy().trim_end() == """
    Monday
      1 | Central Library | Bath | 555-0142
      2 | Mill Road Library | Ely | 555-0101
      4 | Harbour Library | Hull | 555-0188
      Book Van | Ely | 555-0123
    Tuesday
      9 | Central Library | Bath | 555-0142
      2 | Mill Road Library | Ely | 555-0101
      4 | Harbour Library | Hull | 555-0177
      Book Van | Ely | 555-0123
      Review: Harbour's front desk, as row 2 has changed: phone is "555-0177" instead of "555-0199"
      Retired: Mill Road's typo
      Kept, though its record is missing: The test entry
    Tuesday, after review
      9 | Central Library | Bath | 555-0142
      2 | Mill Road Library | Ely | 555-0101
      4 | Harbour Library | Hull | 555-0188
      Book Van | Ely | 555-0123
      Kept, though its record is missing: The test entry
    """
}
