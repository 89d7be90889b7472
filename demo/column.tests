// Where each insert goes, after the first.
type Pattern = between_the_last_two | after_the_last

// Makes 2,000 inserts in the middle of 200 items, and returns how many repairs and changes they
// took.
fn crowd(pattern: Pattern, column: Size) -> (Int, Int) {
  var keys = sortkeys.batch(none, none, 200), repairs = 0, changes = 0
  for done in 0..2000 {
    at = match pattern {
      :between_the_last_two => 100 + (done + 1) / 2
      :after_the_last => 100 + done
    }

    changed = insert(edit keys, at, column).size
    if changed > 0 { repairs += 1 }
    changes += changed
    expect keys.size == 201 + done and is_sound(keys, column)
  }

  (repairs, changes)
}

fn is_sound(keys: [Text], column: Size) -> Bool {
  keys.all(key => key.size <= column) and every at in 1..keys.size { keys[at - 1] < keys[at] }
}

test "2,000 crowded inserts into a column of 16 take few repairs" {
  set_time_limit(120s)
  (repairs, changes) = crowd(each(Pattern.all), 16)
  expect repairs <= 100 and changes <= 20_000
}

test "2,000 crowded inserts all fit a column of 4" {
  set_time_limit(120s)
  _ = crowd(each(Pattern.all), 4)
}
