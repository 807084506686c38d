// The load at each time: the registered tasks, and the retired ones whose ends are after it.
import ./periodic { Utilization }
import ./retired { Retirements }
import ./units { Bandwidth, Micros }

// `held[i]` is the utilization of the remembered tasks from the i-th on. It's kept apart from that
// of the registered tasks, whose numbers can be ten times as long.
pub type Load { registered: Utilization, retirements: read Retirements, held: List<Utilization> }

pub fn Load.new(take registered: Utilization, retirements: Retirements) -> Load {
  var held = List<Utilization>()
  for retired in reverse retirements.remembered {
    held.push(
      if held.last() is some(later) {
        later.plus(retired.task)
      } else {
        Utilization.zero().plus(retired.task)
      }
    )
  }

  held.reverse()
  Load { registered, retirements, held }
}

pub fn Load.fits_at(self, time: Micros, bandwidth: Bandwidth) -> Bool {
  if time < @retirements.forgotten_end { return false }
  match @held.get(@retirements.count_ended(time)) {
    some(held) => @registered.fits_with(held, bandwidth)
    none => @registered.fits_beside(bandwidth)
  }
}

// The earliest time at which the load fits beside `bandwidth`, given that the registered tasks do.
pub fn Load.earliest_fit(self, bandwidth: Bandwidth) -> Micros {
  must_end = @held.partition_point(held => not @registered.fits_with(held, bandwidth))
  end = if must_end == 0 { 0 } else { @retirements.remembered[must_end - 1].end }
  max(end, @retirements.forgotten_end)
}
