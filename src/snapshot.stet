// Saves the schedule as rows, and restores it from them.
part of schedule

import server/state_machine

// The head comes first. The total utilization isn't saved, but worked out again.
pub type SavedRow =
  | head(bandwidth: Bandwidth, last_deadline: Micros)
  | lowering(Lowering)
  | task(Task)
  | forgotten(end: Micros)  // This comes before the retired tasks.
  | retired(Retired)
  | job(Job)
  // This one is the head of snapshots from before old bandwidths were saved.
  | old_head(bandwidth: Bandwidth, last_deadline: Micros, earliest_start: Micros)

pub SavedRow is Bytes { old_head as "reservation" }

pub Schedule is state_machine.InRows {
  Row = SavedRow

  fn each_row(self, save: fn(take SavedRow)) {
    save(:head(@bandwidth, @last_deadline))
    for lowering in @lowerings.kept { save(:lowering(lowering)) }
    for task in @registered.tasks { save(:task(task)) }
    save(:forgotten(@retirements.forgotten_end))
    for retired in @retirements.remembered { save(:retired(retired)) }
    for job in @recent_jobs { save(:job(job)) }
  }

  fn restore(edit self, row: SavedRow) {
    match row {
      :head(bandwidth, last_deadline) => {
        self = Schedule { bandwidth, last_deadline, registered: TaskSet() }
      }
      :lowering(lowering) => @restore_lowering(lowering)
      :task(task) => {
        if not @registered.add_if_fits(task, @bandwidth) { panic("the saved tasks don't fit") }
      }
      :forgotten(end) => @retirements = Retirements(forgotten_end: end)
      :retired(retired) => @retirements.add(retired)
      :job(job) => @recent_jobs.push_back(job)
      :old_head(bandwidth, last_deadline, earliest_start) => {
        self = Schedule { bandwidth, last_deadline, registered: TaskSet() }
        @restore_lowering(Lowering {
          old_bandwidth: units.whole_processor,
          last_deadline: earliest_start,
        })
      }
    }
  }
}

fn Schedule.restore_lowering(edit self, lowering: Lowering) {
  if not (@lowerings.latest_deadline() <= lowering.last_deadline <= @last_deadline) {
    panic("the saved lowerings are out of order")
  }

  @lowerings.add(lowering)
}
