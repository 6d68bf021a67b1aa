// Runs the calls that clients have started, each in a task of its own.
import cores
import shared_state
import tasks
import ./calls { CallId, Task }
import ./dependencies
import ./indexes
import ./keys
import ./links
import ./pages { Limit, Page }
import ./levels { Event }
import ./pool { Canceled }
import ./refusal { Refusal }
import ./replies { Progress, Reply }
import ./rules { Finding, Rule }
import ./settling
import ./state { Shared }
import ./tallies

// Runs calls until it's canceled.
pub fn run_calls() {
  tasks.workers(
    max_tasks: calls.max_calls,
    () => calls.call_queued.wait_for_item(
      () => shared_state.change(Shared, (state, _) => state.calls.take_queued())
    ),
    ((id, task)) => settling.run_or_give_up(
      () => end(id, run_until_canceled(id, task)),
      why => end(id, replies.error(why)),
    ),
  )
}

fn end(id: CallId, last: Reply) {
  line = replies.line(id.tag, last)
  shared_state.change(Shared, (state, tx) => state.calls.end(edit tx, id, line))
}

// Returns the call's last reply.
fn run_until_canceled(id: CallId, task: Task) -> Reply {
  claim if result is :done { run returned :done }

  tasks.cancel_when(() => run(id, task), () => wait_for_cancel(id)) catch e {
    match e {
      Canceled(_) => :canceled
      Refusal(why) => replies.error(why)
    }
  }
}

fn wait_for_cancel(id: CallId) {
  _ = calls.news_of(id.client).wait_until(forever, () => {
    shared_state.read(Shared, state => state.calls.is_canceled(id))
  })
}

fn run(id: CallId, task: Task) -> Reply {
  claim if succeeds and result is :done { levels.walk returned _ }

  match task {
    :keys(query) => keys.search(query, event => report(id, event))
    :dependencies(query) => dependencies.search(query, event => report(id, event))
    :links(from, to, bounds) => links.search(from, to, bounds, event => report(id, event))
    :page(rule, offset, limit) => return :page(page(id, rule, offset, limit))
  }

  :done
}

fn page(id: CallId, rule: Rule, offset: Size, limit: Limit) -> Page {
  claim before pages.page(finding, start, most) {
    finding.rule.is_same(rule) and start == offset and most == limit
  }

  finding = check(rule)
  wait_for_room(id)
  pages.page(finding, offset, limit)
}

// Finds all of a rule's exceptions again, from the same grouping as its search if that's still
// kept.
fn check(rule: Rule) -> Finding {
  claim if succeeds { result.rule.is_same(rule) }

  match rule {
    :key(key) => {
      grouping = pool.grouping(key.table, key.columns)
      cores.compute(() => keys.finding(grouping.value)) else fail Canceled {}
    }
    :dependency(from, target) => {
      grouping = pool.grouping(from.table, from.columns)
      cores.compute(() => tallies.finding(grouping.value, target)) else fail Canceled {}
    }
    :link(from, to) => cores.compute(() => indexes.finding(from, to)) else fail Canceled {}
  }
}

fn wait_for_room(id: CallId) {
  _ = calls.news_of(id.client).wait_until(forever, () => {
    shared_state.read(Shared, state => state.calls.has_room(id.client))
  })

  if tasks.is_canceled() { fail Canceled {} }
}

fn report(id: CallId, event: Event) {
  wait_for_room(id)
  line = replies.line(id.tag, match event {
    :found(finding) => replies.finding(finding)
    :finished_level(columns) => :progress(Progress { columns })
  })

  shared_state.change(Shared, (state, tx) => state.calls.post(edit tx, id.client, line))
}
