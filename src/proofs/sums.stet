// Lemmas about the total utilization of a list of tasks. The server doesn't call this.
part of periodic

proof fn sum_is_total_share(tasks: [Task]) {
  claim sum_numerator(tasks) * whole() == total_share(tasks) * sum_denominator(tasks)

  last = tasks.last() else return
  others = tasks[..tasks.size - 1]
  sum_is_total_share(others)
  fractions_add(
    sum_numerator(others),
    sum_denominator(others),
    total_share(others),
    last.cost,
    last.period,
    last.share(),
    whole(),
  )
}

// The sum is the same as if the task had been added last.
proof fn sum_splits(tasks: [Task], at: Int) {
  require 0 <= at < tasks.size
  claim sum_denominator(tasks) == sum_denominator(tasks.without(at)) * tasks[at].period
  claim sum_numerator(tasks)
    == sum_numerator(tasks.without(at)) * tasks[at].period
      + tasks[at].cost * sum_denominator(tasks.without(at))

  last = tasks.size - 1
  if at < last { sum_splits(tasks[..last], at) }
}

pub proof fn sum_ignores_owner(tasks: [Task], at: Int, owner: Client?) {
  require 0 <= at < tasks.size
  claim sum_numerator(with_owner(tasks, at, owner)) == sum_numerator(tasks)
  claim sum_denominator(with_owner(tasks, at, owner)) == sum_denominator(tasks)

  last = tasks.size - 1
  if at < last { sum_ignores_owner(tasks[..last], at, owner) }
}

pub proof fn TaskSet.total_is_exact(self) {
  claim @total.is_exact() and @total.share() == total_share(@tasks)

  sum_is_total_share(@tasks)
}

// The total depends on nothing but the tasks.
pub proof fn TaskSet.equals_by_tasks(self, other: TaskSet) {
  claim (self == other) == (@tasks == other.tasks)

  @total.numerator.equals_by_value(other.total.numerator)
  @total.denominator.equals_by_value(other.total.denominator)
}

// Tasks that fit still do without the later ones.
pub proof fn prefix_fits(tasks: [Task], count: Int, bandwidth: Bandwidth) {
  require fit_beside(tasks, bandwidth), 0 <= count <= tasks.size
  claim fit_beside(tasks[..count], bandwidth)

  if count < tasks.size { prefix_fits(tasks[..tasks.size - 1], count, bandwidth) }
}
