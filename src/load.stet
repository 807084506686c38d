// The load at each time: the registered tasks, and the retired ones whose ends are after it.
import ./periodic { Task, TaskSet, Utilization }
import ./retired { Retirements }
import ./units { Bandwidth, Micros }

// `others[i]` is the utilization of any new task, and of the remembered ones from the i-th on. It's
// kept apart from that of the registered tasks, whose numbers can be ten times as long.
pub type Load { registered: read TaskSet, retirements: read Retirements, others: List<Utilization> }

pub fn Load.new(registered: TaskSet, retirements: Retirements, new_task: Task? = none) -> Load {
  zero = Utilization.zero()
  var others: List<Utilization> = [if new_task is some(task) { zero.plus(task) } else { zero }]
  for retired in reverse retirements.remembered {
    others.push(others[others.size - 1].plus(retired.task))
  }

  others.reverse()
  Load { registered, retirements, others }
}

pub fn Load.fits_at(self, time: Micros, bandwidth: Bandwidth) -> Bool {
  time >= @retirements.forgotten_end
    and @registered.total.fits_with(@others[@retirements.count_ended(time)], bandwidth)
}

// The earliest time at which the load fits beside `bandwidth`, if it does in the end.
pub fn Load.earliest_fit(self, bandwidth: Bandwidth) -> Micros {
  remembered = @retirements.remembered
  must_end = @others[..remembered.size].partition_point(others => {
    not @registered.total.fits_with(others, bandwidth)
  })

  end = if must_end == 0 { 0 } else { remembered[must_end - 1].end }
  max(end, @retirements.forgotten_end)
}
