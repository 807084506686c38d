// Generated histories of commands, checked against a plain model and run on a simulated processor.
import ./utilization { Utilization }

type Small = Int where 1 <= it <= 8
type Cost = Int where 0 <= it <= 4
type Arrival = Int where 0 <= it <= 60
type End = Int where 0 <= it <= 90
type Limit = Int where 1 <= it <= 100
type Name = a | b | c | d | e

type Node = pump | fan

fn Node.client(self) -> Client { Client { role: :node, name: @name } }

// The operator has a node's name, which doesn't make it that node.
type Sender = node(Node) | operator

fn Sender.client(self) -> Client {
  if self is :node(node) { node.client() } else { Client { role: :operator, name: "pump" } }
}

type Step =
  | task(Node, Name, Cost, Small)
  | job(Arrival, Cost, Limit)
  | bandwidth(Small, Small)
  | retire(Sender, Name, End, Limit)
  | replace(Sender, Name, Cost, Small, End, Limit)
  | correct(which: Small, End, Limit)

fn Step.command(self, schedule: Schedule) -> Command {
  match self {
    :task(node, name, cost, period) => :register(node.client(), name.name, cost, period)
    :job(arrival, cost, limit) => :admit_job(limit, arrival, cost)
    :bandwidth(x, y) => :set_bandwidth(Bandwidth { numerator: min(x, y), denominator: max(x, y) })
    :retire(sender, name, end, limit) => :retire(sender.client(), limit, name.name, end)
    :replace(sender, name, cost, period, end, limit) =>
      :replace(sender.client(), limit, name.name, cost, period, end)
    // A name and an end that were drawn would seldom match, so they come from the listing.
    :correct(which, end, limit) => {
      listed = schedule.retirements.remembered
      if listed.is_empty() { return :correct_end(limit, "a", 0, end) }
      retired = listed[which % listed.size]
      :correct_end(limit, retired.task.name, retired.end, end)
    }
  }
}

type Outcome = answered(Answer) | refused(Refusal)

fn outcome_of(edit schedule: Schedule, command: Command) -> Outcome {
  :answered(apply(edit schedule, command) catch reason { return :refused(reason) })
}

fn new_schedule() -> Schedule { Schedule(Bandwidth { numerator: 1, denominator: 2 }) }

// ## A model

// Shares are counted in 840ths, since every Small divides 840.
const whole = 840

data ModelLowering { from: Int, last_deadline: Int }

data ModelTask { cost: Int, period: Int, start: Int, owner: Client }

fn ModelTask.share(self) -> Int { @cost * whole / @period }

data ModelRetired { name: Text, share: Int, start: Int, end: Int }

// No history is long enough for a retired task to be forgotten, or for an end to be too early.
type Model {
  reserved: Int = whole / 2,
  tasks: Map<Text, ModelTask> = Map(),
  last_deadline: Int = 0,
  lowerings: List<ModelLowering> = [],
  retired: List<ModelRetired> = [],
  job_shares: Map<Int, Int> = Map(),  // by the microsecond
}

fn Model.used(self) -> Int { @tasks.values().sum(task => task.share()) }

fn Model.load(self, time: Int) -> Int {
  @used() + @retired.sum(retired => if retired.end > time { retired.share } else { 0 })
}

fn Model.in_use(self, time: Int) -> Int {
  by_jobs = if time >= @last_deadline { @reserved } else { @job_shares.get(time) else 0 }
  by_jobs
    + @tasks.values().filter(task => task.start <= time).sum(task => task.share())
    + @retired.filter(task => task.start <= time < task.end).sum(task => task.share)
}

fn Model.start_for(self, share: Int) -> Int {
  var time = 0
  loop {
    load = @load(time) + share
    if load + @reserved <= whole
        and @lowerings.all(past => past.last_deadline <= time or load + past.from <= whole) {
      return time
    }

    time += 1
  }
}

fn Model.retire(edit self, name: Str, end: Int) {
  task = @tasks.swap_remove(name) else panic("it's registered")
  @retired.push(ModelRetired { name, share: task.share(), start: task.start, end })
}

fn Model.run(edit self, command: Command) -> Outcome {
  match command {
    :register(owner, name, cost, period) => {
      if @tasks.get(name) is some(known) {
        is_same = known.cost == cost and known.period == period and known.owner == owner
        return if is_same { :answered(:start(known.start)) } else { :refused(:exists) }
      }

      if @used() + cost * whole / period + @reserved > whole { return :refused(:overload) }
      start = @start_for(cost * whole / period)
      @tasks[name] = ModelTask { cost, period, start, owner }
      :answered(:start(start))
    }
    :admit_job(limit, arrival, cost) => {
      var time = max(Int(arrival), @last_deadline), work_left = cost * whole
      while work_left > 0 {
        work_left -= @reserved
        time += 1
      }

      if @last_deadline == 0 and time - arrival > limit { return :refused(:far) }
      if @last_deadline > 0 and time - @last_deadline > limit { return :refused(:far) }
      for instant in max(Int(arrival), @last_deadline)..time { @job_shares[instant] = @reserved }
      @last_deadline = time
      :answered(:deadline(time))
    }
    :set_bandwidth(bandwidth) => {
      reserved = bandwidth.numerator * whole / bandwidth.denominator
      if @used() + reserved > whole { return :refused(:overload) }
      if reserved > @reserved and @load(@last_deadline) + reserved > whole {
        var time = 0
        while @load(time) + reserved > whole { time += 1 }
        return :refused(:held(time))
      }

      if reserved < @reserved {
        @lowerings.push(ModelLowering { from: @reserved, last_deadline: @last_deadline })
      }

      @reserved = reserved
      :answered(:done)
    }
    :retire(sender, limit, name, end) => {
      known = @tasks.get(name) else return :refused(:missing)
      if sender.role is :node and sender != known.owner { return :refused(:denied) }
      if @last_deadline > 0 and end > @last_deadline + limit { return :refused(:far) }
      @retire(name, end)
      :answered(:done)
    }
    :replace(sender, limit, name, cost, period, end) => {
      known = @tasks.get(name) else return :refused(:missing)
      if sender.role is :node and sender != known.owner { return :refused(:denied) }
      if known.cost == cost and known.period == period {
        return if end > known.start { :refused(:exists) } else { :answered(:start(known.start)) }
      }

      if @last_deadline > 0 and end > @last_deadline + limit { return :refused(:far) }
      share = cost * whole / period
      if @used() - known.share() + share + @reserved > whole { return :refused(:overload) }

      @retire(name, end)
      var start = @start_for(share)
      if known.start < start and share <= known.share() { start = known.start }
      if start < end { start = end }
      @tasks[name] = ModelTask { cost, period, start, owner: known.owner }
      :answered(:start(start))
    }
    :correct_end(limit, name, old_end, end) => {
      at = @retired.find_last_where(task => task.name == name and task.end == old_end)
        else return :refused(:missing)
      if end == old_end { return :answered(:done) }
      if end > old_end and @last_deadline > 0 and end > @last_deadline + limit {
        return :refused(:far)
      }

      var corrected = copy self
      corrected.retired.push(ModelRetired { ..corrected.retired.remove(at), end })
      for time in 0..end {
        if corrected.in_use(time) > whole { return :refused(:overload) }
      }

      self = corrected
      :answered(:done)
    }
  }
}

fn expect_model_agrees(steps: [Step], reloads_each_time: Bool = false) {
  var schedule = new_schedule(), model = Model {}
  for step in steps {
    command = step.command(schedule)
    expect outcome_of(edit schedule, command) == model.run(command)
    if reloads_each_time { schedule = schedule.reloaded(units.whole_processor) }
  }
}

test "every command ends as it does in the model" (steps: List<Step>) { expect_model_agrees(steps) }

// Most histories have few retired tasks, and few shares that have been passed on.
fn after_a_handover(end: End, steps: [Step]) -> List<Step> {
  opening: List<Step> = [
    :task(:pump, :a, 1, 4),
    :task(:pump, :b, 1, 4),
    :retire(:operator, :a, end, 1),
    :replace(:operator, :b, 1, 3, end / 2, 1),
  ]
  opening + steps
}

test "after a share has been passed on, every command ends as it does in the model" (
  end: End,
  steps: List<Step>,
) {
  expect_model_agrees(after_a_handover(end, steps))
}

test "loading a snapshot after each command changes no answer" (steps: List<Step>) {
  expect_model_agrees(steps, reloads_each_time: true)
}

test "a replacement that was confirmed can be repeated under any limit, and that changes nothing" (
  end: End,
  steps: List<Step>,
) {
  var schedule = new_schedule()
  for step in after_a_handover(end, steps) {
    outcome = outcome_of(edit schedule, step.command(schedule))
    if step is :replace(sender, name, cost, period, until, _) and outcome is :answered(_) {
      listing = schedule.report()
      repeat = Step.replace(sender, name, cost, period, until, 1)
      expect outcome_of(edit schedule, repeat.command(schedule)) == outcome
      expect schedule.report() == listing
    }
  }
}

test "a task doesn't wait if all tasks so far fit beside every bandwidth so far" (
  steps: List<Step>,
) {
  var schedule = new_schedule(), highest = schedule.bandwidth
  for step in steps {
    count = schedule.registered.tasks.size
    outcome = outcome_of(edit schedule, step.command(schedule))
    if highest.is_less_than(schedule.bandwidth) { highest = schedule.bandwidth }
    var total = copy schedule.registered.total
    for retired in schedule.retirements.remembered { total = total.plus(retired.task) }
    if schedule.registered.tasks.size > count and total.fits_with(Utilization.zero(), highest) {
      expect outcome == :answered(:start(0))
    }
  }
}

// ## A processor

// One job, or one period of a task.
data Work { release: Int, left: Int, due: Int }

// Runs the work a microsecond at a time, earliest deadline first.
fn meets_every_deadline(take work: List<Work>) -> Bool {
  work.sort_by(item => item.due)
  var now = 0
  loop {
    work.retain(item => item.left > 0)
    most_urgent = work.first() else return true
    if most_urgent.due <= now { return false }
    if work.find_where(item => item.release <= now) is some(at) { work[at].left -= 1 }
    now += 1
  }
}

// The work that the replies to these steps allow. Tasks start as soon as they may, and run until
// their ends, or else until after the last job is due and the last task has started.
fn admitted_work(steps: [Step]) -> List<Work> {
  var schedule = new_schedule(), work = List<Work>()
  var running = List<(Name, ModelTask)>(), retired = List<(Text, ModelTask, Int)>()
  for step in steps {
    command = step.command(schedule)
    match (step, outcome_of(edit schedule, command)) {
      (:job(arrival, cost, _), :answered(:deadline(due))) => {
        work.push(Work { release: arrival, left: cost, due })
      }
      (:task(node, name, cost, period), :answered(:start(start))) => {
        running.push_unique((name, ModelTask { cost, period, start, owner: node.client() }))
      }
      (:retire(_, name, end, _), :answered(_)) => {
        at = running.find_where(((known, _)) => known == name) else panic("it was registered")
        retired.push((name.name, running.remove(at).1, end))
      }
      (:replace(_, name, cost, period, end, _), :answered(:start(start))) => {
        at = running.find_where(((known, _)) => known == name) else panic("it was registered")
        known = running[at].1
        if known.cost != cost or known.period != period { retired.push((name.name, known, end)) }
        running[at].1 = ModelTask { cost, period, start, owner: known.owner }
      }
      (_, :answered(_)) if command is :correct_end(_, name, old_end, end) and end != old_end => {
        at = retired.find_last_where(((known, _, until)) => known == name and until == old_end)
          else panic("it was retired")
        retired.push((name, retired.remove(at).1, end))
      }
      else => {}
    }
  }

  horizon = max(schedule.last_deadline, schedule.earliest_start()) + 70
  for (_, task, end) in retired
      + running.map(((name, task)) => ("{name.name}", copy task, horizon)) {
    var release = task.start
    while release + task.period <= end {
      work.push(Work { release, left: task.cost, due: release + task.period })
      release += task.period
    }
  }

  work
}

test "nothing that was admitted misses its deadline" (steps: List<Step>) {
  expect meets_every_deadline(admitted_work(steps))
}

test "after a share has been passed on, nothing misses its deadline" (end: End, steps: List<Step>) {
  expect meets_every_deadline(admitted_work(after_a_handover(end, steps)))
}

test "a task that takes freed bandwidth would make a job late if it started at once" {
  work =
    admitted_work([:bandwidth(1, 1), :job(0, 4, 100), :bandwidth(1, 2), :task(:pump, :a, 1, 2)])
  expect meets_every_deadline(work)
  expect not meets_every_deadline(work + [Work { release: 0, left: 1, due: 2 }])
}

test "a task that takes a retired one's share would be late if it started before the end" {
  work = admitted_work([
    :bandwidth(1, 4),
    :task(:pump, :a, 3, 4),
    :retire(:operator, :a, 8, 1),
    :task(:fan, :b, 3, 4),
  ])
  expect meets_every_deadline(work)
  expect not meets_every_deadline(work + [Work { release: 4, left: 3, due: 8 }])
}

test "a task would be late if an end could move past the start of the one that took its share" {
  work = admitted_work([
    :bandwidth(1, 4),
    :task(:pump, :a, 3, 4),
    :retire(:operator, :a, 8, 1),
    :task(:fan, :b, 3, 4),
    :correct(1, 12, 1),
  ])
  expect meets_every_deadline(work)
  expect not meets_every_deadline(work + [Work { release: 8, left: 3, due: 12 }])
}

// ## Histories

// The claims on `promises_after` would say little if it left anything out.
test "a history lists each job, task and lowering that was confirmed, and nothing else" {
  (half, tenth) =
    (Bandwidth { numerator: 1, denominator: 2 }, Bandwidth { numerator: 1, denominator: 10 })
  pump = Node.pump.client()
  promises = promises_after(half, [
    :entry(:register_task(pump, "flow", 1, 10)),
    :entry(:admit_job_within(100, 3, 50)),
    :entry(:register_task(pump, "heat", 8, 10)),
    :entry(:set_bandwidth(tenth)),
    :restart_from_snapshot(half),
    :entry(:register_task(pump, "flow", 1, 10)),
    :entry(:register_task(pump, "heat", 8, 10)),
    :entry(:admit_job_within(100, Int.max_value(), 1)),
    :entry(:admit_job_within(100, 1_000, 1)),
    :entry(:old_admit_job(0, 1)),
  ])
  expect promises.tasks == [
    Task { name: "flow", cost: 1, period: 10, start: 0, owner: pump },
    Task { name: "heat", cost: 8, period: 10, start: 103, owner: pump },
  ]
  expect promises.jobs
    == [Job { arrival: 3, cost: 50, deadline: 103 }, Job { arrival: 0, cost: 1, deadline: 113 }]
  expect promises.lowerings == [Lowering { old_bandwidth: half, last_deadline: 103 }]
}

test "a history lists each task that was retired or replaced, and each job's turn" {
  half = Bandwidth { numerator: 1, denominator: 2 }
  pump = Node.pump.client()
  promises = promises_after(half, [
    :entry(:register_task(pump, "flow", 1, 10)),
    :entry(:register_task(pump, "heat", 1, 5)),
    :entry(:admit_job_within(100, 3, 5)),
    :entry(:admit_job_within(100, 4, 5)),
    :entry(:retire_within(Node.fan.client(), 100, "heat", 40)),
    :entry(:retire_within(pump, 100, "heat", 50)),
    :restart_from_snapshot(half),
    :entry(:replace_within(pump, 100, "flow", 1, 2, 30)),
    :entry(:replace_within(pump, 100, "flow", 1, 2, 30)),
  ])
  expect promises.tasks == [Task { name: "flow", cost: 1, period: 2, start: 50, owner: pump }]
  expect promises.retired == [
    Retired { task: Task { name: "heat", cost: 1, period: 5, start: 0, owner: pump }, end: 50 },
    Retired { task: Task { name: "flow", cost: 1, period: 10, start: 0, owner: pump }, end: 30 },
  ]
  expect promises.turns
    == [Turn { from: 3, until: 13, bandwidth: half }, Turn { from: 13, until: 23, bandwidth: half }]
}

test "a history has each retired task's end as it was last corrected" {
  pump = Node.pump.client()
  promises = promises_after(Bandwidth { numerator: 1, denominator: 2 }, [
    :entry(:register_task(pump, "flow", 1, 10)),
    :entry(:replace_within(pump, 100, "flow", 1, 5, 30)),
    :entry(:retire_within(pump, 100, "flow", 30)),
    :entry(:correct_within(100, "flow", 30, 60)),
    :lose_job_bandwidths,
    :entry(:register_task(pump, "heat", 1, 2)),
    :entry(:correct_within(100, "flow", 60, 61)),
    :entry(:correct_within(100, "flow", 30, 20)),
  ])
  expect promises.retired.map(retired => (retired.task.period, retired.end)) == [(10, 20), (5, 60)]
}
