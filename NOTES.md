# Notes

## Open questions
- **May a task use bandwidth that was just given up?** Jobs that were admitted before the bandwidth was lowered keep their deadlines, and so still need the old share. A task that ran in that share at once could miss a deadline, though the sum is at most one. So the task is admitted, as the spec says, and its reply gives a start time, by which those jobs are due.
- **What if a job's arrival has already passed?** The server has no clock, so it takes the arrival on trust. A job that's submitted after its arrival has less time left than its deadline was worked out for, so it can be late, and can make a task late. Clients have to give an arrival by which the node will have both the job and its deadline.
- **Is the "previous deadline" the rounded one?** It's taken to be the one that was answered, so each job can add up to a microsecond of slack.
- **Should a task or a job be removable?** The spec has no such request, so there is none. A mistaken task keeps its share, and a job with an arrival far in the future pushes back every later deadline, until the server is given a new data folder.

## Rules that must always hold
1. A job's deadline is the later of its arrival and the previous deadline, plus its cost divided by the reserved bandwidth, worked out exactly and rounded up to the next microsecond.
2. Deadlines never decrease in order of admission.
3. The tasks' utilizations and the reserved bandwidth never add up to more than one, as exact fractions. A task that's confirmed has a share of its own, which no other client is confirmed for.
4. Nothing that was admitted makes a task or a job miss its deadline.
5. A refused request changes nothing.
6. What was confirmed survives a crash or a power failure.
7. Only an operator can change the bandwidth or read the schedule, and a stranger can do nothing.

## Other rules
- A task or a job may cost nothing.
- A task that costs more than its period is refused with `ERR overload`.
- A job may arrive earlier than one that was admitted before it. It still gets its deadline in order of admission.
- A new bandwidth applies only to later jobs, and is shown as it was given, without being reduced.
- A new task gets the later start time even if it would also have fitted beside the old bandwidth.
- All clients share one set of task names, and one quota of tasks.
- A client whose name or role is changed in the lists of tokens no longer owns its tasks, which keep their shares.
- A task that was saved before owners were recorded goes to the first client that repeats it. The server can't tell whether that's the client that runs it.
- The server doesn't start without both lists of tokens, or if a token is in both.
- A public address that has sent 30 wrong tokens gets `ERR busy` for a while, for any token under 16 bytes.
