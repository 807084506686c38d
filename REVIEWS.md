# Reviews

## 2027-01-07, after `END` was added
**No bug found.** The gaps below are for the owner to decide.

### What was tried, on the built server
- About 200,000 random requests of every kind, from two nodes and an operator, against a model in exact fractions that follows README.md. They had ties, near ties of 63-bit numbers, over 1,000 retirements and jobs, and 470 stops or kills that changed the limit. Every reply and listing matched, and no accepted `END` gave a share out twice.
- Odd numbers, names and bytes, overlong and unfinished lines, wrong tokens, odd lists of tokens, and 250 silent or dripping strangers against 96 places.
- 30 clients at once, through 16 kills and stops. No confirmed deadline was lost or given twice.
- Data from four earlier builds, after a stop and after a kill. Each listing was unchanged.
- A second server on the same folder, also through a link, a disk that refuses writes, and data files that were removed, cut short, altered or replaced in use.
- 10,000 tasks of the largest periods, with 1,000 retired tasks, jobs and lowerings. A later `END` took 0.6 s, and a restart 0.3 s. 150 clients read the listing at once, and 100 that never read their replies held nobody up.

### Gaps for the owner to decide
Each was seen, with a bandwidth of 1/4. README.md or NOTES.md gives the rule behind all but the last.
1. **After 1,000 retirements, an end with a digit missing can't be corrected.** It's the earliest end, so its task is forgotten at once. After `JOB 1800000000000000 0` and 1,000 retirements with ends just before that time, `TASK a 3 4` and `RETIRE a 180000006000000` are accepted. `END a 180000006000000 1800000060000000` gets `ERR missing`. `TASK b 3 4` then gets `OK 180000006000000`, a time long past, while `a` is still running. This takes one typo on a long-used server, and no abuse. Should the latest retirements stay correctable?
2. **A later end that's refused leaves the wrong end in force** (see the open question in NOTES.md). After `TASK a 3 4`, `RETIRE a 1000` and `TASK b 1 10`, `END a 1000 2000` gets `ERR overload`, where the ticket says `OK`. If `a` really runs until 2000, the server goes on giving its share out: `TASK c 1 2` gets `OK 1000`.
3. **A mistaken job can't be undone.** On a new folder, a node's `JOB 18000000000000000 100`, with a zero too many, puts every later deadline off by 500 years. After `JOB 9223372036854775807 0`, `JOB 1 1` gets `ERR range`. Once the time is set, one wrong digit can still cost months: after `JOB 1800000000000000 0`, `JOB 1810000000000000 100` is accepted. Only a new folder mends these.
4. **Repeating an `END` or a `RETIRE` after a lost reply can free a share that's in use.** After `TASK a 1 2`, `REPLACE a 1 4 5000` and `RETIRE a 5000`, `END a 5000 0` gets `OK` twice. The second moves the task that did run, so `TASK b 3 4` gets `OK 0`. A repeated `RETIRE a 0` likewise retires an `a` that was registered in between.
5. **One node can hold up all the others.** After `JOB 1000 0`, a node sends `TASK z 0 1` and `RETIRE z 31622400001000` 1,001 times. New tasks and raises then wait 366 days, or for ever if no time was set and the end is 2^63 - 1, and no `END` reaches the forgotten one. Or it registers 10,000 tasks that cost nothing, and other nodes get `ERR full`.
6. **Any node can take a task that was saved before owners were recorded.** Pump's `TASK a 3 4` is in such data. Fan's `TASK a 3 4` gets `OK 0`, and pump's then gets `ERR exists`. Fan can retire it, and register `b` in the share that pump is still using.
7. **A job whose arrival is past gets a deadline that may be past too.** After `JOB 1000 0`, `JOB 0 1` gets `OK 1004`, whatever the real time is.
8. **Data that's changed from outside can lose confirmed answers, with only a line in the server's log.** A log that was cut short after a kill opens without its last requests. When the folder was swapped for a copy in use, one more job was confirmed into the old folder before `ERR down` began. A missing folder starts an empty schedule. The server's log advises `DATA_THERE=1` against that, which README.md doesn't mention.

## 2027-01-07, a second review of the same code
**No bug found.** This one looked where the first didn't. Its gaps are numbered on from those above, which are all still open.

### What was tried, on the built server
- Batches of 3,000 requests sent without waiting, that ended in a half-closed socket, a listing, a blank line, an overlong line or half a line. Also 12 stops in the middle of eight such streams. Every job that ran got its reply, and no other ran.
- Going back to each of five earlier builds, after a stop and after a kill. Each either gave the same listing, or refused to start and left the files as they were. 40 folders also went forward through those builds, with random requests and kills between, and no listing changed.
- A limit on file size that came and went, with 12 clients at work, and refused about 13,000 requests. Nothing confirmed was lost, nothing that got `ERR down` took effect, and the server carried on once it could write.
- Four handovers to a new process under load, and 60 copies of a folder in use. No confirmed deadline was lost.
- 33 odd command lines, such as `--data -` and a folder with other files in it. The full quotas with 16 to 128 MB of memory, where only `SCHEDULE` at 16 MB got `ERR busy`.
- Two million requests and 12,000 connections, after which memory and descriptors hadn't grown, and the data stayed under 5 MB. A flood of bad requests from one node held up another's by under 5 ms.
- 10,000 tasks that fill the processor exactly, and ties at every step, where a `TASK` took 64 ms on average at worst. The slowest `END`, sent from 60 connections at once, held up a node for 53 s, and a restart after a kill took as long. That's too contrived to count.

### Gaps for the owner to decide
Each was seen, with a bandwidth of 1/4. README.md or NOTES.md gives the rule behind each.

9. **A `REPLACE` that's sent again with another end gets `OK`, and that end is ignored.** Pump sends `TASK a 3 4` and `REPLACE a 1 4 5000`, sees its typo, and sends `REPLACE a 1 4 50000`. That gets `OK 5000`, a start before the end that it gave. Fan's `TASK b 1 2` then gets `OK 5000`, in a share that pump may use until 50000. Only the number in the reply shows that the correction didn't take. Should it be refused?
10. **A node never learns that an operator retired or replaced its task.** After pump's `TASK a 3 4` and an operator's `REPLACE a 1 4 5000`, pump is sent nothing, and fan's `TASK b 1 2` gets `OK 5000`. Unless someone tells pump in time, the tasks need 5/4 of the processor. And after an operator's `RETIRE a 5000`, a pump that repeats its `TASK a 3 4` on reconnecting gets `OK 5000`, which registers it again.
11. **Two machines whose tokens have one name are both confirmed for one share.** With `NODE_TOKENS=pump:first,pump:second`, `TASK a 3 4` gets `OK 0` under each token. One copied line in the list does it, and the server starts with no warning.
12. **README.md's way to an earlier start can cost the task its place.** In its example, if fan sends `TASK b 1 100` just after pump's `RETIRE a 0`, pump's `TASK a 3 4` gets `ERR overload`. It had been confirmed for 70000, and now has no start at all.
13. **Wrong tokens aren't limited on the kind of network that README.md advises.** The limit is only for public addresses. Over loopback, the operator's token `7391` was guessed in 1.2 s. The server accepts so short a token with only a warning in its log.
14. **One node can keep the operators out.** With 256 file descriptors, pump signed in 96 times, and sent a line on each connection every 25 s. An operator got `ERR busy` at each try, for the 75 s that this went on.
15. **A small first job makes every real time too far.** On a new folder, after a trial `JOB 0 100`, `JOB 1800000000000000 100` gets `ERR far`, and so does a `RETIRE` with that end. It took 56 jobs that cost nothing to catch up.
