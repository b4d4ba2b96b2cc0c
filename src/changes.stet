// The difference between two sets of records, which are kept by their ids.

// Returns the new version of each record that differs, which is none if it's gone.
pub fn between<T: Equal + Copy + Owned>(
  before: Map<Text, T>,
  after: Map<Text, T>,
) -> Map<Text, T?> {
  claim every id: Text { result.get(id) == change(id, before, after) }

  var changes = Map<Text, T?>()
  for id, record in after {
    invariant every other: Text {
      changes.get(other)
        == if after.has(other) and not _rest.has(other) {
          change(other, before, after)
        } else {
          none
        }
    }

    if before.get(id) != some(record) { changes[id] = some(record) }
  }

  for id, _ in before {
    invariant every other: Text {
      changes.get(other)
        == if after.has(other) or not _rest.has(other) {
          change(other, before, after)
        } else {
          none
        }
    }

    if not after.has(id) { changes[id] = none }
  }

  changes
}

spec fn change<T: Equal + Copy + Owned>(
  id: Text,
  before: Map<Text, T>,
  after: Map<Text, T>,
) -> T?? {
  if before.get(id) == after.get(id) { none } else { some(after.get(id)) }
}

pub fn apply<T: Equal + Copy + Owned>(edit records: Map<Text, T>, changes: Map<Text, T?>) {
  claim every id: Text {
    records.get(id)
      == if changes.get(id) is some(changed) { changed } else { (old records).get(id) }
  }

  for id, changed in changes {
    if changed is some(record) { records[id] = record } else { _ = records.swap_remove(id) }
  }
}

test "the changes lead from one set of records to the other" (
  before: Map<Text, Bool>,
  after: Map<Text, Bool>,
) {
  var records = copy before
  apply(edit records, between(before, after))
  expect records == after
  expect between(after, after).is_empty()
}
