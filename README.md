# handfixes
A Stet package that keeps manual corrections on top of regularly regenerated records.
