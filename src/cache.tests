import ./refusal { short_of_memory }

fn start_of(name: Str) -> Job { :start(Frozen.of(tables.parse(name, "a\n1\n"))) }

fn Cache.run_next_job(edit self) {
  job = @take_job(0) else panic("no job is queued")
  @finish(Frozen.of(job.run()))
}

test "a job outlasts the search that ordered it, if another waits for it" {
  var cache = Cache.new(0)
  job = start_of("t")
  first = cache.order(job)
  second = cache.order(job)
  cache.leave(job.id(), first)
  cache.run_next_job()
  expect cache.take_job(0) is none
  expect cache.work(job.id()) is :ready(_)

  cache.leave(job.id(), second)
  expect cache.size() == 0 and cache.bytes == 0
}

test "a job that nobody waits for any more isn't started" {
  var cache = Cache.new(0)
  job = start_of("t")
  ticket = cache.order(job)
  cache.leave(job.id(), ticket)
  expect cache.take_job(0) is none
}

test "a job waits in line only with those of its own size, and leaves its own line" {
  var cache = Cache.new(0)
  long = Job.start(Frozen.of(tables.parse("long", "a\n".repeat(10_000))))
  short = start_of("short")
  ticket = cache.order(long)
  _ = cache.order(short)
  expect cache.take_job(short.lane())?.id() == short.id()
  expect cache.take_job(short.lane()) is none

  is_wanted = each(true, false)
  if not is_wanted { cache.leave(long.id(), ticket) }
  expect (cache.take_job(long.lane()) is not none) == is_wanted
}

test "the grouping that was used longest ago is evicted first" {
  var cache = Cache.new(1024)
  for name in ["a", "b", "a", "c"] {
    job = start_of(name)
    ticket = cache.order(job)
    if cache.work(job.id()) is :queued(_) { cache.run_next_job() }
    cache.leave(job.id(), ticket)
  }

  expect cache.entries.keys().map(id => id.table[..1]).sorted() == ["a", "c"]
}

type Which = a | b | c
type Step = order(Which) | leave(u8) | take_job | finish(u8) | fail_job(u8)

test "whatever others do, a ticket's job is run, and then the cache is within its size" (
  steps: List<Step>,
) {
  var cache = Cache.new(600), held = List<(GroupingId, Ticket)>(), running = List<Job>()
  var failed = Set<GroupingId>()
  for step in steps {
    match step {
      :order(which) => held.push((start_of(which.name).id(), cache.order(start_of(which.name))))
      :leave(at) => if not held.is_empty() {
        (id, ticket) = held.remove(Int(at) % held.size)
        cache.leave(id, ticket)
      }
      :take_job => if cache.take_job(0) is some(job) { running.push(job) }
      :finish(at) => if not running.is_empty() {
        job = running.remove(Int(at) % running.size)
        cache.finish(Frozen.of(job.run()))
      }
      :fail_job(at) => if not running.is_empty() {
        id = running.remove(Int(at) % running.size).id()
        cache.give_up(id, short_of_memory())
        failed.add(id)
      }
    }
  }

  for job in running { cache.finish(Frozen.of(job.run())) }
  while cache.take_job(0) is some(job) { cache.finish(Frozen.of(job.run())) }
  for (id, ticket) in held {
    expect cache.work(id) is :ready(_) or (cache.work(id) is :failed(_) and failed.has(id))
    cache.leave(id, ticket)
  }

  expect cache.size() <= 1 and cache.bytes == 512 * cache.size()
}

test "dropping a table keeps the work that a search waits for" {
  var cache = Cache.new(1024)
  job = start_of("t")
  _ = cache.order(job)
  cache.forget(job.id().table)
  cache.run_next_job()
  expect cache.work(job.id()) is :ready(_)
}

test "a job that outlasts its table leaves nothing behind" {
  var cache = Cache.new(1024)
  ticket = cache.order(start_of("t"))
  job = cache.take_job(0) else panic("no job is queued")
  cache.leave(job.id(), ticket)
  cache.forget(job.id().table)
  if each(true, false) {
    cache.finish(Frozen.of(job.run()))
  } else {
    cache.give_up(job.id(), short_of_memory())
  }

  expect cache.size() == 0 and cache.bytes == 0
}

test "a job that outlasts its table doesn't disturb a search of the same upload" {
  var cache = Cache.new(1024)
  ticket = cache.order(start_of("t"))
  job = cache.take_job(0) else panic("no job is queued")
  cache.leave(job.id(), ticket)
  cache.forget(job.id().table)
  _ = cache.order(job)
  if each(true, false) {
    cache.finish(Frozen.of(job.run()))
  } else {
    cache.give_up(job.id(), short_of_memory())
  }

  cache.run_next_job()
  expect cache.work(job.id()) is :ready(_) and cache.bytes == 512
}
