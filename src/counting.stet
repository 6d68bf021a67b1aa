// Lemmas that tie a list of rows to a count over the whole table.

// Counting in a list of rows is the same as counting over all rows, if it has each one that counts.
pub proof fn count_listed<T: Exact>(
  listed: [T],
  row_of: fn(T) -> Int,
  item_counts: fn(T) -> Bool,
  row_counts: fn(Int) -> Bool,
  end: Int,
) {
  require every item in listed {
    0 <= row_of(item) < end and item_counts(item) == row_counts(row_of(item))
  }

  require every j in 0..listed.size, i in 0..j { row_of(listed[i]) < row_of(listed[j]) }
  require every row in 0..end {
    if row_counts(row) {
      any item in listed { row_of(item) == row }
    }
  }

  decreases end
  claim listed.count(item_counts) == range_list(0, end).count(row_counts)

  if end > 0 {
    if listed.last() is some(last) and row_of(last) == end - 1 {
      count_listed(listed[..listed.size - 1], row_of, item_counts, row_counts, end - 1)
    } else {
      // The list is in order, so the last row isn't in it, and can't be one that counts.
      prove every item in listed { row_of(item) < end - 1 }, not row_counts(end - 1)
      count_listed(listed, row_of, item_counts, row_counts, end - 1)
    }
  }
}

// A list that has every row that counts is no shorter than their count.
pub proof fn count_within(listed: [Int], row_counts: fn(Int) -> Bool, end: Int) {
  require every row in 0..end {
    if row_counts(row) { listed.has(row) }
  }

  decreases end
  claim range_list(0, end).count(row_counts) <= listed.count(row => row < end)

  if end > 0 { count_within(listed, row_counts, end - 1) }
}

pub proof fn count_parts<T: Exact>(
  items: [T],
  whole: fn(T) -> Bool,
  part: fn(T) -> Bool,
  rest: fn(T) -> Bool,
) {
  require every item in items { Int(whole(item)) == Int(part(item)) + Int(rest(item)) }
  claim items.count(whole) == items.count(part) + items.count(rest)
}

pub proof fn count_grows(row_counts: fn(Int) -> Bool, row: Int, end: Int) {
  require 0 <= row < end, row_counts(row)
  decreases end
  claim range_list(0, row).count(row_counts) < range_list(0, end).count(row_counts)

  if row < end - 1 { count_grows(row_counts, row, end - 1) }
}

// A list of different rows has no more that count than the table does.
pub proof fn count_distinct(listed: [Int], row_counts: fn(Int) -> Bool, end: Int) {
  require listed.all_distinct(row => row)
  decreases end
  claim listed.count(row => 0 <= row < end and row_counts(row))
    <= range_list(0, end).count(row_counts)

  if end > 0 {
    count_distinct(listed, row_counts, end - 1)
    if listed.find_where(row => row == end - 1) is some(at) {
      count_differs_at(
        listed,
        at,
        row => 0 <= row < end and row_counts(row),
        row => 0 <= row < end - 1 and row_counts(row),
      )
    } else {
      count_same(
        listed,
        row => 0 <= row < end and row_counts(row),
        row => 0 <= row < end - 1 and row_counts(row),
      )
    }
  }
}
