// What an operator sees of the schedule.
part of schedule

// A copy of the schedule at one moment. Tasks and jobs are in order of admission.
pub data Report {
  bandwidth: Bandwidth,
  utilization_millionths: Int,
  last_deadline: Micros,
  earliest_start: Micros,
  tasks: List<Task>,
  retired: List<Retired>,
  recent_jobs: List<Job>,
}

pub fn Schedule.report(self) -> Report {
  // A panic here would end the whole server. The only recursion is in big's division.
  claim never panics except ["deep recursion"]

  Report {
    bandwidth: @bandwidth,
    utilization_millionths: @registered.millionths(),
    last_deadline: @last_deadline,
    earliest_start: @earliest_start(),
    tasks: @registered.tasks,
    retired: @retirements.remembered,
    recent_jobs: @recent_jobs.into_list(),
  }
}
