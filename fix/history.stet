// What a fix keeps from each import: its namesakes, its retirement and its count of missed imports.

part of fix

// Returns the fix as an import leaves it. Its basis and its clues' values stay as a person last saw
// them, so a wrong match on one night doesn't lead it astray for good.
internal fn Fix.after_import(self, source: Source) -> Fix {
  // A miss adds one while there's room, unless it was counted in the last import, of the same data.
  claim result.missed_imports
    == if @judge(source) is not :missing {
      0
    } else if @last_missed_in == source.fingerprint {
      max(@missed_imports, 1)
    } else {
      min(@missed_imports + 1, Int.max_value())
    }

  verdict = @judge(source)
  Fix {
    ..self,
    action: if @action is :merge(duplicate) {
      :merge(duplicate.after_import(source))
    } else {
      @action
    },
    clues: with_namesakes(@clues, @changes(), source),
    is_retired: @is_retired or verdict is :retired,
    missed_imports: if verdict is :missing { @count_after_miss(source) } else { 0 },
    last_missed_in: if verdict is :missing { source.fingerprint } else { "" },
  }
}

fn Fix.count_after_miss(self, source: Source) -> Count {
  is_counted = @missed_imports > 0 and @last_missed_in == source.fingerprint
  if is_counted { @missed_imports } else { @missed_imports.saturating_add(1) }
}

// Returns the fix without its retirement or its count, as confirming leaves it.
internal fn Fix.without_history(take self) -> Fix {
  Fix { ..self, is_retired: false, missed_imports: 0, last_missed_in: "" }
}

// Whether the fixes differ only in their clues, their missed imports and whether they have retired.
internal spec fn Fix.says_the_same_as(self, other: Fix) -> Bool {
  identical(self, Fix {
    ..other,
    action: @action,
    clues: @clues,
    is_retired: @is_retired,
    missed_imports: @missed_imports,
    last_missed_in: @last_missed_in,
  })
    and if @action is :merge(ours) and other.action is :merge(theirs) {
      identical(ours, Duplicate { ..theirs, clues: ours.clues })
    } else {
      identical(@action, other.action)
    }
}
