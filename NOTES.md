# Notes

## Open questions
None.

## Rules that must always hold
1. A job's deadline is the later of its arrival and the previous deadline, plus its cost divided by the reserved bandwidth, worked out exactly and rounded up to the next microsecond. The previous deadline is the rounded one, and deadlines never decrease in order of admission.
2. No job is admitted whose advance is over `--max-advance`, whoever sends it.
3. The registered tasks' utilizations and the reserved bandwidth never add up to more than one, as exact fractions.
4. Nothing that was admitted makes a task or a job miss its deadline, and a retired task's share goes to no other task or job before its end. That holds through any series of requests and restarts, so long as retired tasks keep to their ends, as last corrected.
5. A new task's start is the earliest time at which the load, with the new task, fits beside the bandwidth and beside the old bandwidth of each lowering whose last deadline is after that time, as exact fractions. The load at a time is the registered tasks, and the retired ones whose ends are after it.
   - Nothing fits before the end of a retired task that was forgotten.
   - A lowering whose old bandwidth wasn't saved, because an earlier build made it, counts as one from 1/1.
6. A task that's confirmed has a share of its own, which no other client is confirmed for. Only its owner or an operator can retire or replace it, and a replacement has the same owner.
   - A client whose name or role is changed in the lists of tokens no longer owns its tasks, which keep their shares until an operator retires them.
   - A task that was saved before owners were recorded goes to the first client that repeats it, which may not be the one that runs it. Until then only an operator can retire or replace it, and its replacement has no owner either.
7. A `REPLACE` is never confirmed with a start before the end that it gave. Repeating one that took effect gets the same start and changes nothing, unless the task has been retired or replaced since.
8. No request puts in an end that's above 0, and before the last deadline by more than both 366 days and `--max-advance`.
9. A correction forgets no task, and changes no start or deadline that was already given.
10. A refused request changes nothing.
11. A restart keeps every confirmed answer, end and correction, and admits no job that was refused. That holds after a crash or a power failure, with another `--max-advance`, and on an earlier build's data, even where today's rules would refuse what that build confirmed.
    - Data that's removed, cut short or swapped from outside can lose confirmed answers.
12. Only an operator can change the bandwidth, correct an end or read the schedule. A stranger can read or change nothing. A connection whose sign-in is refused gets its reply and gives up its place within a second, whatever it goes on sending.
    - A first line that's too long counts as a refused sign-in, and so does one that gets `ERR busy`.
13. Each token that signs in has at least 16 bytes, and is the only token of just one client. So the server doesn't start if a list of tokens is missing, a name comes twice in a list, a token is in both lists, or a token is too short. It then exits with 2 and doesn't touch the data. Its message names the list and what's wrong, and shows no token.
14. No node has more than 16 connections signed in at once, and one that has closed stops counting within a second.
    - If the close never reaches the server, the connection counts until it's closed for its silence.
    - A connection that got `ERR unknown`, `ERR down` or `UNSURE` no longer counts, though it can keep its place in the server for up to 8 seconds if it goes on sending.
    - A node that has only stopped sending can't be told from one that has closed, until a reply is sent. So if a request then waits over a quarter of a second, the connection stops counting, but still gets its replies.

## Other rules
- A task's end may be before its start. Its share is held until that end all the same.
- A task's end may be corrected to after its replacement's start, if both fit.
- A public address that has sent 30 wrong tokens gets `ERR busy` for a while, for any token under 16 bytes.
