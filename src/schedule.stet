// What has been admitted, and the rules for admitting more.
import bytes { Bytes }
import server/state_machine
import ./deadline
import ./units { Bandwidth, Micros }

pub type Refusal =
  | range  // The job's deadline would be too late to represent.

pub type Schedule { pub readonly bandwidth: Bandwidth, pub readonly last_deadline: Micros = 0 }
  // Deadlines never decrease.
  claim every method except [restore] { @last_deadline >= old @last_deadline }

pub fn Schedule.new(bandwidth: Bandwidth) -> Schedule { Schedule { bandwidth } }

// Returns the job's deadline.
pub fn Schedule.admit_job(edit self, arrival: Micros, cost: Micros) -> Micros fails Refusal {
  spec earliest = max(arrival, old @last_deadline)
  claim succeeds == deadline.supplies(@bandwidth, Int.max_value() - earliest, cost)
  claim if succeeds { deadline.is_exact(result, earliest, cost, @bandwidth) }
  claim if succeeds { @last_deadline == result }
  claim @bandwidth == old @bandwidth
  claim if fails { identical(self, old self) }

  due = deadline.after(max(arrival, @last_deadline), cost, @bandwidth) else fail Refusal.range
  @last_deadline = due
  due
}

// ## Snapshots

pub type SavedRow = reservation(bandwidth: Bandwidth, last_deadline: Micros)

pub SavedRow is Bytes

pub Schedule is state_machine.InRows {
  Row = SavedRow

  fn each_row(self, save: fn(take SavedRow)) { save(:reservation(@bandwidth, @last_deadline)) }

  fn restore(edit self, row: SavedRow) {
    match row {
      :reservation(bandwidth, last_deadline) => self = Schedule { bandwidth, last_deadline }
    }
  }
}
