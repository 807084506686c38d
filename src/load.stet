// The load at each time: the registered tasks, and the retired ones whose ends are after it.
import ./periodic { Task, TaskSet, total_share }
import ./proofs/shares { whole }
import ./retired { Retirements, held_at, held_from, shares_from }
import ./units { Bandwidth, Micros }
import ./utilization { Utilization }

// `others[i]` is the utilization of any new task, and of the remembered ones from the i-th on. It's
// kept apart from that of the registered tasks, whose numbers can be ten times as long.
pub type Load {
  registered: read TaskSet,
  pub readonly retirements: read Retirements,
  others: List<Utilization>,
}
  claim @others.size == @retirements.remembered.size + 1
  claim every i in 0..@others.size {
    @others[i].is_exact()
      and @others[i].share()
        == @others[@others.size - 1].share() + shares_from(@retirements.remembered, i)
  }

// The shares of the registered tasks and any new one.
pub spec fn Load.used(self) -> Int {
  total_share(@registered.tasks) + @others[@others.size - 1].share()
}

pub spec fn Load.leaves_room(self, share: Int, time: Int) -> Bool {
  @retirements.leave_room(@used() + share, time)
}

pub fn Load.new(registered: TaskSet, retirements: Retirements, new_task: Task? = none) -> Load {
  spec new_share = if new_task is some(task) { task.share() } else { 0 }
  claim result.retirements == retirements
  claim result.used() == total_share(registered.tasks) + new_share

  zero = Utilization.zero()
  var others: List<Utilization> = [if new_task is some(task) { zero.plus(task) } else { zero }]
  spec count = retirements.remembered.size
  for at, retired in reverse retirements.remembered {
    invariant others.size == count - at + 1
    invariant every i in 0..others.size {
      others[i].is_exact()
        and others[i].share() == new_share + shares_from(retirements.remembered, count - i)
    }

    others.push(others[others.size - 1].plus(retired.task))
  }

  others.reverse()
  Load { registered, retirements, others }
}

pub fn Load.fits_at(self, time: Micros, bandwidth: Bandwidth) -> Bool {
  claim result == @leaves_room(bandwidth.share(), time)

  proof @registered.total_is_exact()
  proof held_from(@retirements.remembered, @retirements.count_ended(time), time)
  time >= @retirements.forgotten_end
    and @registered.total.fits_with(@others[@retirements.count_ended(time)], bandwidth)
}

// The earliest time at which the load fits beside `bandwidth`, if it does in the end.
pub fn Load.earliest_fit(self, bandwidth: Bandwidth) -> Micros {
  claim if @used() + bandwidth.share() <= whole() {
    every time: Micros { @leaves_room(bandwidth.share(), time) == (time >= result) }
  }

  proof @registered.total_is_exact()
  remembered = @retirements.remembered
  spec room = whole() - @used() - bandwidth.share()
  var low = 0, high = remembered.size
  while low < high {
    // The tasks before `low` have to end first, and none from `high` on does.
    invariant low == 0 or shares_from(remembered, low - 1) > room
    invariant high == remembered.size or shares_from(remembered, high) <= room

    middle = (low + high) / 2
    if @registered.total.fits_with(@others[middle], bandwidth) {
      high = middle
    } else {
      low = middle + 1
    }
  }

  end = if low == 0 { 0 } else { remembered[low - 1].end }
  prove every time: Micros {
    if time >= end { held_at(remembered, time) <= shares_from(remembered, low) }
  } by {
    held_from(remembered, low, time)
  }

  prove every time: Micros {
    if time < end {
      held_at(remembered, time) >= shares_from(remembered, low - 1)
    }
  } by {
    held_from(remembered, low - 1, time)
  }

  max(end, @retirements.forgotten_end)
}
