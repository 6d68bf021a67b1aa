// Gives up early on a dependency that has too many exceptions. A clash is two rows that are in one
// group and differ in the target, so at least one of them is an exception.
import ./groupings { Grouping }
import ./scanning
import ./tables { Row }
import ./voting { Vote }

// The rows of a group that haven't been paired off yet. There are `count` of them, and they all
// have the value that `row` has.
data Unpaired { row: Row, count: Int }

// Pairs off rows into clashes, until there are more than are allowed. It starts from one clash and
// works outward, which rules out most dependencies in a few rows. If it returns false, there may
// still be too many exceptions.
pub fn has_more_than(grouping: Grouping, target: Size, allowed: Size) -> Bool {
  spec vote = grouping.vote_on(target)
  claim if result { vote.outvoted_count() > allowed }

  codes = grouping.table.columns[target].codes
  repeats = grouping.repeats.value
  start = scanning.find_anywhere(repeats, it => it.differs_in(codes)) else return false

  var unpaired = Map<Row, Unpaired>(), pairs = 0
  spec var seen: List<Int> = []  // the rows that it has looked at
  for step in 0..repeats.size {
    invariant seen.all_distinct(row => row)
    invariant every row in seen {
      vote.has(row) and (unpaired.has(u32(row)) or not grouping.is_first(row, row))
    }

    invariant every later in step..repeats.size {
      not seen.has(repeats[scanning.outward_from(start, later, repeats.size)].row)
    }

    invariant every first, rest in unpaired {
      rest.count >= 0 and vote.has(rest.row) and vote.are_together(first, rest.row)
    }

    // Each pair has an exception of its own, besides those that aren't paired yet.
    invariant pairs + outvoted_among(vote, unpaired) <= seen.count(row => vote.is_outvoted(row))

    repeat = repeats[scanning.outward_from(start, step, repeats.size)]
    spec seen = if unpaired.has(repeat.first) { seen } else { seen + [repeat.first] }
    spec seen = seen + [repeat.row]
    proof voting.no_more_are_outvoted(vote, seen)
    edit rest = unpaired.get_or_insert(repeat.first, Unpaired { row: repeat.first, count: 1 })
    if rest.count == 0 { rest.row = repeat.row }
    proof voting.compare_rows(vote, rest.row, repeat.row)
    if codes[rest.row] == codes[repeat.row] {
      rest.count += 1
    } else {
      rest.count -= 1
      pairs += 1
      prove pairs + outvoted_among(vote, unpaired) <= seen.count(row => vote.is_outvoted(row))
      if pairs > allowed { return true }
    }
  }

  false
}

spec fn outvoted_among(vote: Vote, unpaired: Map<Row, Unpaired>) -> Int {
  claim result >= 0

  unpaired.values().sum(rest => if vote.is_outvoted(rest.row) { max(rest.count, 0) } else { 0 })
}
