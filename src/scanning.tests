type Few = Int where 1 <= it <= 50

test "going outward takes each position once" (size: Few, start: Few) {
  expect List.filled_by(size, step => outward_from(start % size, step, size)).sorted()
    == List.filled_by(size, at => Size(at))
}

test "a short sample has both ends, and some of every twentieth part" {
  size: Size = each(1000, 4096, 2_000_000)
  rows = List.filled_by(64, step => sampled(step, size))
  expect rows.has(0) and rows.has(size - 1)
  expect Set.of(rows.map(row => row * 20 / size)).size == 20
}

test "an item is found wherever it is, and none if it isn't there" {
  items = List.filled_by(each(0, 1, 2, 33, 100, 501), at => at)
  for wanted in items { expect find_anywhere(items, it => it == wanted) == wanted }
  expect find_anywhere(items, it => it < 0) is none
}
