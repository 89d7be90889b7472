import random
import system { FakeLog, FakeStdout }
import /tests/lists { check_rising, check_sound, with_changes }

// Where each insert goes, after the first.
type Pattern = between_the_last_two | after_the_last

// Makes 2,000 inserts in the middle of 200 items, and returns how many repairs and changes they
// took.
fn crowd(pattern: Pattern, column: Size) -> (Int, Int) {
  var keys = sortkeys.batch(none, none, 200), repairs = 0, changes = 0
  for done in 0..2000 {
    at = match pattern {
      :between_the_last_two => 100 + (done + 1) / 2
      :after_the_last => 100 + done
    }

    changed = insert(edit keys, at, column).size
    if changed > 0 { repairs += 1 }
    changes += changed
    expect keys.size == 201 + done
    expect check_rising(keys, column) succeeds
  }

  (repairs, changes)
}

test "2,000 crowded inserts into a column of 16 take few repairs" {
  (repairs, changes) = crowd(each(Pattern.all), 16)
  expect repairs <= 100 and changes <= 20_000
}

test "2,000 crowded inserts all fit a column of 4" {
  set_time_limit(120s)
  _ = crowd(each(Pattern.all), 4)
}

// These lists are short enough for keys of 3 characters, so each column has some to spare.
type RoomyColumn = Int where 6 <= it <= 40

test "in any column, a repair leaves room for more inserts" (column: RoomyColumn, seed: u64) {
  var rng = random.new(seed)
  var keys = sortkeys.batch(none, none, 1 + rng.below(20))
  var at = rng.below(keys.size + 1), since_repair = column
  for _ in 0..10 * column {
    if insert(edit keys, at, column).is_empty() {
      since_repair += 1
    } else {
      expect since_repair >= column / 2
      expect check_rising(keys, column) succeeds
      since_repair = 0
    }

    // Most inserts go on one side or the other of the last, which narrows the gap.
    at = if rng.below(200) == 0 { rng.below(keys.size + 1) } else { at + rng.below(2) }
  }

  expect check_rising(keys, column) succeeds
}

// Returns whether the list fits, having checked that the column's own limit does no better.
fn fits(keys: [Text?], column: Size) -> Bool {
  changes = repair_for_column(keys, column) catch :too_small {
    expect sortkeys.repair(keys, limit: column) fails :too_small
    return false
  }

  expect check_sound(with_changes(keys, changes), limit: column) succeeds
  true
}

type Picks = List<u8> where it.size <= 12

test "any list is only refused if the column's own limit would be" (picks: Picks, column: u8) {
  pool: List<Text?> = [none, "", "U0", "V", "V1", "V1V", "V2", "W0", "Wz", "X00", "V000000001"]
  keys = picks.map(pick => pool[Int(pick) % pool.size])
  _ = fits(keys, column)
  _ = fits(keys, column % 4)
}

test "a list fits a column up to the last item that the column has room for" {
  (column, items) = each((0, 0), (1, 1), (2, 125), (3, 7_813))
  expect fits(List.filled(items, none), column) and not fits(List.filled(items + 1, none), column)
  expect fits(List.filled(items + 1, none), column + 1)
}

test "the example prints what it shows" {
  var stdout = FakeStdout.new()
  code = with Console = edit stdout, Log = FakeLog.new() { main() }
  expect code == 0 and stdout.out.utf8_lossy() == "V VF VV Vk W0\n"
}
