# Notes

## Open questions
None.

## Rules that must always hold
1. A job's deadline is the later of its arrival and the previous deadline, plus its cost divided by the reserved bandwidth, worked out exactly and rounded up to the next microsecond. The previous deadline is the rounded one.
2. Deadlines never decrease in order of admission.
3. The registered tasks' utilizations and the reserved bandwidth never add up to more than one, as exact fractions. A task that's confirmed has a share of its own, which no other client is confirmed for.
4. Nothing that was admitted makes a task or a job miss its deadline, through any series of lowerings, raises, retirements, replacements, corrections and restarts, so long as retired tasks keep to their ends, as last corrected.
5. A refused request changes nothing.
6. A restart, even after a crash or a power failure or with another `--max-advance`, keeps every confirmed answer and correction, and admits no job that was refused.
7. Only an operator can change the bandwidth, correct an end or read the schedule, and a stranger can do nothing, as far as a server can see to it. It can read or change nothing. A connection whose sign-in is refused gets its reply and gives up its place within a second, whatever it goes on sending.
8. No job is admitted whose advance is over `--max-advance`, whoever sends it.
9. A new task's start is the earliest time at which the load, with the new task, fits beside the bandwidth and beside the old bandwidth of each lowering whose last deadline is after that time, as exact fractions. The load at a time is the registered tasks, and the retired ones whose ends are after it. Nothing fits before the end of a retired task that was forgotten.
10. A retired task's share goes to no other task or job before its end, as last corrected.
11. Only a task's owner or an operator can retire or replace it, and a replacement has the same owner.
12. A correction forgets no task, and changes no start or deadline that was already given.
13. A `REPLACE` is never confirmed with a start before the end that it gave. Repeating one that took effect gets the same start and changes nothing, unless the task has been retired or replaced since.
14. No request puts in an end that's above 0, and before the last deadline by more than both 366 days and `--max-advance`. Such an end that was confirmed earlier, even by an earlier build, stays.
15. No two tokens sign in as one client. The server doesn't start with a name twice in a list.
16. No token under 16 bytes signs in. The server doesn't start with one.
17. No node has more than 16 connections signed in at once, and one that has closed stops counting within a second. Operators have no limit.

## Other rules
- The server has no clock. Clients must give an arrival by which the node will have both the job and its deadline, or the job can be late and can make tasks late.
- A job can't be removed, so a mistaken one that was admitted still puts off the later ones.
- A task or a job may cost nothing.
- A task that costs more than its period is refused with `ERR overload`.
- A job may arrive earlier than one that was admitted before it. It still gets its deadline in order of admission.
- A new bandwidth applies only to later jobs, and is shown as it was given, without being reduced.
- All clients share one set of task names, and one quota of tasks. A name is its first client's, until the task is retired.
- The listing has the latest 1,000 jobs, and doesn't say if there were more.
- A client whose name or role is changed in the lists of tokens no longer owns its tasks, which keep their shares until an operator retires them.
- A lowering whose old bandwidth wasn't saved, because an earlier build made it, counts as one from 1/1.
- A task that was saved before owners were recorded goes to the first client that repeats it. The server can't tell whether that's the client that runs it. Until then only an operator can retire or replace it, and its replacement has no owner either.
- A task's end may be before its start. Its share is held until that end all the same.
- The task that's forgotten may be the one that has just been retired.
- A task's end may be corrected to after its replacement's start, if both fit. The replacement keeps its start.
- A first line that's too long counts as a refused sign-in, and so does one that gets `ERR busy`.
- A connection that got `ERR unknown`, `ERR down` or `UNSURE` no longer counts toward its node's 16, though it can keep its place in the server for up to 8 seconds if it goes on sending.
- A node that has only stopped sending can't be told from one that has closed, until a reply is sent. So if a request then waits over a quarter of a second, the connection stops counting, but still gets its replies.
- The server doesn't start without both lists of tokens, or if a token is in both. When it refuses its tokens, it exits with 2 and doesn't touch the data. Its message names the list and what's wrong, and shows no token.
- A public address that has sent 30 wrong tokens gets `ERR busy` for a while, for any token under 16 bytes.
