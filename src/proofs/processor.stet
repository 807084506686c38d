// A model of a processor that runs work earliest deadline first, and a proof that it meets every
// deadline unless some window of time is overfull. It's only for proofs.

// One job, or one period of a task. `left` is the work that hasn't been done yet.
pub spec data Work { release: Int, left: Int, due: Int }

pub spec data Window { from: Int, to: Int }

// The work that's both released and due within the window.
pub spec fn demand(work: [Work], from: Int, to: Int) -> Int {
  work.sum(item => if from <= item.release and item.due <= to { item.left } else { 0 })
}

pub spec fn is_feasible(work: [Work]) -> Bool {
  opaque

  every window: Window {
    if window.from <= window.to {
      demand(work, window.from, window.to) <= window.to - window.from
    }
  }
}

pub spec fn is_ready(item: Work, now: Int) -> Bool { item.release <= now and item.left > 0 }

pub spec fn is_most_urgent(item: Work, work: [Work], now: Int) -> Bool {
  is_ready(item, now) and every other in work {
    if is_ready(other, now) { item.due <= other.due }
  }
}

// Any work may turn out to need less than it said, but none needs more.
pub spec fn only_shrinks(work: [Work], next: [Work]) -> Bool {
  next.size == work.size and every i in 0..work.size {
    next[i].release == work[i].release
      and next[i].due == work[i].due
      and 0 <= next[i].left <= work[i].left
  }
}

// Whether the microsecond that begins at `now` can turn `work` into `next`. If anything is ready,
// the processor works on what's due first, and may break a tie in any way.
pub spec fn is_step(work: [Work], next: [Work], now: Int) -> Bool {
  opaque

  only_shrinks(work, next)
    and (not work.any(item => is_ready(item, now)) or any i in 0..work.size {
      is_most_urgent(work[i], work, now) and next[i].left < work[i].left
    })
}

// In a run, `run[t]` is what's left of the work at time t.
pub spec fn is_run(run: [[Work]], work: [Work]) -> Bool {
  run.size > 0 and run[0] == work and every t in 1..run.size { is_step(run[t - 1], run[t], t - 1) }
}

pub spec fn is_on_time(run: [[Work]]) -> Bool {
  every t in 0..run.size {
    every item in run[t] { item.due > t or item.left == 0 }
  }
}

pub proof fn feasible_work_is_on_time(work: [Work], run: [[Work]]) {
  require every item in work { item.release >= 0 and item.left >= 0 }
  require is_feasible(work), is_run(run, work)
  claim is_on_time(run)

  prove every t in 0..run.size {
    every item in run[t] { item.due > t or item.left == 0 }
  } by {
    backlog_fits(work, run, t, t)
  }
}

// The model isn't empty: a processor may do a microsecond of the most urgent work and nothing else,
// or stay idle if nothing is ready.
pub proof fn plain_steps_are_allowed(work: [Work], now: Int, chosen: Int) {
  require every item in work { item.left >= 0 }
  claim if not work.any(item => is_ready(item, now)) { is_step(work, work, now) }
  claim if 0 <= chosen < work.size and is_most_urgent(work[chosen], work, now) {
    is_step(
      work,
      work.with_item_at(chosen, Work { ..work[chosen], left: work[chosen].left - 1 }),
      now,
    )
  }
}

// ## Lemmas

spec fn backlog(work: [Work], to: Int) -> Int {
  work.sum(item => if item.due <= to { item.left } else { 0 })
}

// What's still to do by a later time always fits in the time until then. Either the last
// microsecond went to that work, or none of it was ready, and so all of it lies in the window from
// now on.
proof fn backlog_fits(work: [Work], run: [[Work]], now: Int, to: Int) {
  require every item in work { item.release >= 0 and item.left >= 0 }
  require is_feasible(work), is_run(run, work), 0 <= now < run.size, now <= to
  claim backlog(run[now], to) <= to - now
  decreases now

  window_fits(work, Window { from: now, to })
  if now == 0 { return }

  backlog_fits(work, run, now - 1, to)
  run_only_shrinks(work, run, now - 1)
  if run[now - 1].any(item => is_ready(item, now - 1) and item.due <= to) {
    busy_step(run[now - 1], run[now], now - 1, to)
  } else {
    run_only_shrinks(work, run, now)
    prove is_step(run[now - 1], run[now], now - 1)
    prove only_shrinks(run[now - 1], run[now])
    backlog_is_all_new(work, run[now], now, to)
  }
}

proof fn window_fits(work: [Work], window: Window) {
  require is_feasible(work), window.from <= window.to
  claim demand(work, window.from, window.to) <= window.to - window.from
}

proof fn run_only_shrinks(work: [Work], run: [[Work]], now: Int) {
  require every item in work { item.left >= 0 }
  require is_run(run, work), 0 <= now < run.size
  claim only_shrinks(work, run[now])
  decreases now

  if now > 0 { run_only_shrinks(work, run, now - 1) }
}

proof fn busy_step(work: [Work], next: [Work], now: Int, to: Int) {
  require is_step(work, next, now), work.any(item => is_ready(item, now) and item.due <= to)
  claim backlog(next, to) < backlog(work, to)
}

proof fn backlog_is_all_new(work: [Work], next: [Work], now: Int, to: Int) {
  require only_shrinks(work, next)
  require every item in next { item.due > to or item.left == 0 or item.release >= now }
  claim backlog(next, to) <= demand(work, now, to)

  if work.size > 0 {
    backlog_is_all_new(work[..work.size - 1], next[..next.size - 1], now, to)
  }
}
