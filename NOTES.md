# Notes

## Open questions
- **What if a job's arrival has already passed?** The server has no clock, so it takes the arrival on trust. A job that's submitted after its arrival has less time left than its deadline was worked out for, so it can be late, and can make a task late. Beside `TASK flow 900 1000`, a `JOB 0 500` that's sent at time 5,000 makes four periods late. Clients have to give an arrival by which the node will have both the job and its deadline. The alternative is a clock in the server, and refusing such a job.
- **Should a task or a job be removable?** The spec has no such request, so there is none, and one node's mistake lasts until the server is given a new data folder. A mistaken task keeps its share, and one node can use up the quota of tasks. A job with an arrival far in the future pushes back every later deadline: by 57,000 years if it's a date in nanoseconds, and after `JOB 9223372036854775807 0` every job that costs anything gets `ERR range`. The alternatives are a limit on how far ahead a job may be, or a request for operators to withdraw one.
- **May a task use bandwidth that was just given up?** Jobs that were admitted before the bandwidth was lowered keep their deadlines, and so still need the old share. A task that ran in that share at once could miss a deadline, though the sum is at most one. So the task is admitted, as the spec says, and its reply gives a start time, by which those jobs are due. Every new task gets that start, even one that would have fitted beside the old bandwidth, and even if the bandwidth has been raised again. So with a job booked for tomorrow, any lowering holds back all new tasks until then. The alternative is to remember the old bandwidth, and delay only the tasks that need it.
- **Should each client have its own task names?** They all share one set, and a name is its first client's. So identical nodes have to name their tasks differently, and an operator can't register a task that a node will then repeat. The alternative is a set of names for each client, with the owner in the listing.
- **Does the server have to hold off a flood of strangers?** It's taken to be on a trusted network. A stranger who is turned away but keeps sending holds its place for 8 seconds, so enough of them give every new client `ERR busy`. Clients that have signed in keep their places.
- **Should the listing have every job that isn't due yet?** With no clock, the server can't tell which those are. It lists the latest 1,000, and doesn't say if there were more.
- **Is the "previous deadline" the rounded one?** It's taken to be the one that was answered, so each job can add up to a microsecond of slack.

## Rules that must always hold
1. A job's deadline is the later of its arrival and the previous deadline, plus its cost divided by the reserved bandwidth, worked out exactly and rounded up to the next microsecond.
2. Deadlines never decrease in order of admission.
3. The tasks' utilizations and the reserved bandwidth never add up to more than one, as exact fractions. A task that's confirmed has a share of its own, which no other client is confirmed for.
4. Nothing that was admitted makes a task or a job miss its deadline.
5. A refused request changes nothing.
6. What was confirmed survives a crash or a power failure.
7. Only an operator can change the bandwidth or read the schedule, and a stranger can read or change nothing.

## Other rules
- A task or a job may cost nothing.
- A task that costs more than its period is refused with `ERR overload`.
- A job may arrive earlier than one that was admitted before it. It still gets its deadline in order of admission.
- A new bandwidth applies only to later jobs, and is shown as it was given, without being reduced.
- All clients share one quota of tasks.
- A client whose name or role is changed in the lists of tokens no longer owns its tasks, which keep their shares.
- A task that was saved before owners were recorded goes to the first client that repeats it. The server can't tell whether that's the client that runs it.
- The server doesn't start without both lists of tokens, or if a token is in both.
- A public address that has sent 30 wrong tokens gets `ERR busy` for a while, for any token under 16 bytes.
