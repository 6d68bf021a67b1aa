// Chooses the sets that a level visits, and hands them out in order, a batch at a time.
part of levels

// Sets are judged this many at a time, so that one search can use several cores and still report
// its findings in order.
const batch_size = 16

// A set that's to be visited, since all of its subsets are open.
type Candidate<T: Notes> { scope: Scope, columns: List<Size>, subsets: List<OpenSet<T>> }
  claim are_subsets(@scope, @columns, @subsets)

// A level's candidates. There may be millions, so they're made only as they're needed.
type Candidates<T: Notes> {
  below: Level<T>,
  next_base: Size = 0,  // the first of the sets below that has yet to be extended
  waiting: List<Candidate<T>> = [],
}
  claim every it in @waiting { identical(it.scope, @below.scope) }

// The first level has only the set of no columns.
fn Candidates.first<T: Notes>(scope: Scope) -> Candidates<T> {
  claim identical(result.below.scope, scope)

  Candidates { below: Level<T> { scope }, waiting: [Candidate { scope, columns: [], subsets: [] }] }
}

fn Candidates.above<T: Notes>(take below: Level<T>) -> Candidates<T> {
  claim identical(result.below.scope, below.scope)

  Candidates { below }
}

// Returns none once there are no more.
fn Candidates.next_batch<T: Notes + Copy + Owned>(
  edit self,
  is_wanted: pure fn([Size]) -> Bool,
) -> List<Candidate<T>>? {
  claim identical(@below.scope, old @below.scope)
  claim if succeeds and result is some(batch) {
    every it in batch { identical(it.scope, @below.scope) }
  }

  while @waiting.size < batch_size and @next_base < @below.sets.size {
    if not tasks.yield_now() { fail Canceled {} }
    @waiting.append(extensions(@below, @below.sets.key_at(@next_base), is_wanted))
    @next_base += 1
  }

  if @waiting.is_empty() { return none }
  if not tasks.yield_now() { fail Canceled {} }
  later = @waiting.split_off(min(@waiting.size, batch_size))
  replace(edit @waiting, later)
}

fn Candidates.put_first<T: Notes + Copy + Owned>(edit self, take first: List<Candidate<T>>) {
  proved require every it in first { identical(it.scope, @below.scope) }
  claim identical(@below.scope, old @below.scope)

  later = replace(edit @waiting, first)
  @waiting.append(later)
}

// Returns the wanted sets that add a later column to `base`, and whose subsets are all open.
fn extensions<T: Notes + Copy>(
  below: Level<T>,
  base: [Size],
  is_wanted: pure fn([Size]) -> Bool,
) -> List<Candidate<T>> {
  claim every it in result { identical(it.scope, below.scope) }

  scope = below.scope
  var found = List<Candidate<T>>()
  start = if base.last() is some(last) { last + 1 } else { 0 }
  for column in start..scope.table.columns.size {
    // It would split no group, and it takes no grouping to see that.
    if scope.table.columns[column].is_unused() { continue }

    columns: List<Size> = base + [column]
    if not is_wanted(columns) { continue }

    var subsets = List<OpenSet<T>>()
    for at in 0..columns.size {
      invariant subsets.size == at
      invariant every i, subset in subsets { subset.is_of(scope, columns.without(i)) }

      subsets.push(below.sets.get(columns[..at] + columns[at + 1..]) else break)
    }

    if subsets.size == columns.size { found.push(Candidate { scope, columns, subsets }) }
  }

  found
}
