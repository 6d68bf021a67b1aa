// Finds the sets of columns that determine another. This chooses which columns to try each set on.
// clashes.stet rules out most of those tries early, and tallies.stet counts the rest's exceptions.
import bitset { BitSet }
import ./clashes
import ./groupings { Grouping }
import ./levels { Event, Notes, Trial, Verdict }
import ./rules { Columns, Finding, Query }
import ./tallies { is_about }
import ./voting { Vote }

// The columns that a larger set could still be reported to determine.
data Targets {
  exactly: BitSet,  // No subset determines these exactly.
  nearly: BitSet,   // No subset determines these even with the exceptions allowed.
}

Targets is Notes {
  spec fn is_true_of(self, set: Columns, max_exceptions: Int) -> Bool {
    every target: Size {
      if @exactly.has(target) {
        set.vote_on(target).outvoted_count() > if @nearly.has(target) { max_exceptions } else { 0 }
      }
    }
  }
}

pub fn search<E>(query: Query, report: fn(Event) fails E) {
  levels.walk<Targets>(query, _ => true, judge, report)
}

// Whether the dependency is within the bound, and wouldn't be without any one of its columns. For
// an exact one, the bound is no exceptions.
spec fn is_minimal(vote: Vote, max_exceptions: Int) -> Bool {
  allowed = if vote.outvoted_count() == 0 { 0 } else { max_exceptions }
  vote.outvoted_count() <= allowed and every at in 0..vote.columns.size {
    Vote { ..vote, columns: vote.columns.without(at) }.outvoted_count() > allowed
  }
}

spec fn Targets.is_within(self, other: Targets) -> Bool {
  every target: Size {
    (other.exactly.has(target) or not @exactly.has(target))
      and (other.nearly.has(target) or not @nearly.has(target))
  }
}

// Returns the other columns that every subset has left open.
fn open_targets(trial: Trial<Targets>) -> Targets {
  claim every subset in trial.subsets { result.is_within(subset.notes) }

  others = BitSet.of(trial.grouping.columns).complement(trial.grouping.table.columns.size)
  var targets = Targets { exactly: others, nearly: others }
  for subset in trial.subsets {
    targets.exactly.retain_all(subset.notes.exactly)
    targets.nearly.retain_all(subset.notes.nearly)
  }

  targets
}

spec fn may_report(trial: Trial<Targets>, found: Finding) -> Bool {
  found.rule is :dependency(_, target)
    and is_about(found, trial.grouping.value, target)
    and if trial.has_one_table() {
      is_minimal(trial.grouping.vote_on(target), trial.max_exceptions)
    }
}

fn judge(trial: Trial<Targets>) -> Verdict<Targets> {
  spec set = Columns { table: trial.grouping.table, columns: trial.grouping.columns }
  claim every found in result.findings { may_report(trial, found) }
  claim if result.notes is some(notes) { notes.is_true_of(set, trial.max_exceptions) }

  var targets = open_targets(trial), findings = List<Finding>()
  spec at_first = targets
  candidates = targets.exactly.list()
  for at, target in candidates {
    invariant targets.is_within(at_first)
    invariant every tried in candidates[..at] {
      if targets.exactly.has(tried) {
        set.vote_on(tried).outvoted_count()
          > if targets.nearly.has(tried) { trial.max_exceptions } else { 0 }
      }
    }

    allowed = if targets.nearly.has(target) { trial.max_exceptions } else { 0 }
    prove every subset in trial.subsets { subset.set.vote_on(target).outvoted_count() > allowed }
    found = finding_within(trial.grouping.value, target, allowed) else continue
    prove may_report(trial, found)
    targets.nearly.remove(target)
    if found.exceptions.is_empty() { targets.exactly.remove(target) }
    findings.push(found)
  }

  Verdict { findings, notes: if targets.exactly.is_empty() { none } else { targets } }
}

// Returns none if the rule has more exceptions than are allowed.
fn finding_within(grouping: Grouping, target: Size, allowed: Size) -> Finding? {
  spec count = grouping.vote_on(target).outvoted_count()
  claim (result is none) == (count > allowed)
  claim if result is some(found) {
    is_about(found, grouping, target) and found.exceptions.size == count
  }

  if clashes.has_more_than(grouping, target, allowed) { return none }
  found = tallies.finding(grouping, target)
  if found.exceptions.size <= allowed { found } else { none }
}
